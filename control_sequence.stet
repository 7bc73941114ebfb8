// A control sequence in a job's text, such as a color. It's ESC, [, any bytes from 20 to 3F and one
// from 40 to 7E.

import ./specs/echo as echoes

pub const escape: u8 = 0x1b
const opener: u8 = '['

fn is_parameter(byte: u8) -> Bool { byte is 0x20..=0x3f }

const parameter_bytes = ascii_set_where(is_parameter)

// Returns the size of the whole sequence that `text` starts with.
pub inline fn size_at_start(text: [u8]) -> Size? {
  claim (result else 0) == echoes.sequence_size(text) and result != 0

  if text.size < 2 or text[0] != escape or text[1] != opener { return none }
  last = text.skip(2, parameter_bytes)
  if text.get(last) is some(0x40..=0x7e) { last + 1 } else { none }
}

// Whether `byte` carries on a sequence that has got as far as `before`, without ending it.
pub fn may_follow(before: u8, byte: u8) -> Bool {
  if before == escape { byte == opener } else { is_parameter(byte) }
}
