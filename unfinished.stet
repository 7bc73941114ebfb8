// The end of a job's text, while that's inside a control sequence such as a color. It waits here
// for the next write, since the screen would take any echo for the rest of it.

import ./specs/controls

const escape: u8 = 0x1b

pub const max_unfinished = 64

pub type Unfinished { size: Size = 0, bytes: [u8; max_unfinished] } where size <= max_unfinished
  claim every byte in @bytes[..@size] { byte != '\n' }

pub fn Unfinished.new() -> Unfinished { Unfinished { bytes: [0; max_unfinished] } }

pub fn Unfinished.text(self) -> [u8] { @bytes[..@size] }

pub fn Unfinished.forget(edit self) { @size = 0 }

// How many bytes can be sent, of these and then `text`. A sequence that another ESC cuts short has
// to wait with it, as the screen would be left inside that one.
pub inline fn Unfinished.ready_size(self, text: [u8]) -> Size {
  claim result == controls.ready_size(@text() + text)

  spec all = @text() + text
  size = @size + text.size
  var ready = size
  for at in reverse max(size - max_unfinished, 0)..size {
    invariant ready == controls.unfinished_from(all, at)
    invariant every i in max(at, 1)..size { controls.carries_on(all[i - 1], all[i]) }

    byte = @byte_at(text, at)
    if byte == escape {
      ready = at
    } else if at > 0 and not may_follow(@byte_at(text, at - 1), byte) {
      break
    }
  }

  ready
}

inline fn Unfinished.byte_at(self, text: [u8], at: Size) -> u8 {
  proved require at < @size + text.size
  claim result == (@text() + text)[at]

  if at < @size { @bytes[at] } else { text[at - @size] }
}

fn may_follow(before: u8, byte: u8) -> Bool {
  if before == escape { byte == '[' } else { byte is 0x20..=0x3f }
}

// Keeps what's left of these bytes and then `text`, once those that were ready have been sent.
pub inline fn Unfinished.keep_rest(edit self, text: [u8], sent: Size) {
  proved require sent == controls.ready_size(@text() + text)
  claim @text() == (old @text() + text)[sent..]

  size = @size + text.size - sent
  for at in 0..size { @bytes[at] = @byte_at(text, sent + at) }

  @size = size
}
