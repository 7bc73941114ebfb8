// The bytes that are on their way to a console's screen. Callers check `room` before they add any,
// so that an echo is never sent in part.

import unicode
import ./ring { Ring }

pub const tab_width = 8

// Rubbing out one column takes a backspace, a space and another backspace.
pub const rub_out_size = 3

// Kept back for an interrupt's echo, such as ^C CR LF, since an interrupt can't wait for room.
const reserve = 4

const backspace: u8 = 0x08
const bell: u8 = 0x07

pub type Output { bytes: Ring<u8> }

pub fn Output.new(capacity: Size) -> Output {
  require capacity > 0

  Output { bytes: Ring<u8>.new(capacity, 0) }
}

pub fn Output.room(self) -> Int { @bytes.room() - reserve }

// Moves as many bytes as fit, and returns how many that was.
pub fn Output.drain(edit self, edit into: [u8]) -> Size {
  count = min(@bytes.size, into.size)
  @bytes.pop_into(edit into[..count])
  count
}

pub fn Output.push(edit self, byte: u8) { @bytes.push(byte) }

pub fn Output.extend(edit self, run: [u8]) { @bytes.extend(run) }

// Shows a control character as two, such as ^C.
pub fn Output.push_control(edit self, byte: u8) {
  @push('^')
  @push(byte ^ 0x40)
}

pub fn Output.push_spaces(edit self, count: u8) {
  for _ in 0..count { @push(' ') }
}

pub fn Output.rub_out(edit self, columns: Size) {
  for _ in 0..columns {
    @push(backspace)
    @push(' ')
    @push(backspace)
  }
}

pub fn Output.new_row(edit self) {
  @push('\r')
  @push('\n')
}

// Echoes an interrupt key and starts a new row, or returns false if there's no room. Only an
// earlier interrupt can have used up the reserve, so the cursor is on a new row either way.
pub fn Output.show_interrupt(edit self, key: u8) -> Bool {
  if @bytes.room() < reserve { return false }
  @push_control(key)
  @new_row()
  true
}

pub fn Output.ring_bell(edit self) { @bytes.push(bell) }

// Sends a job's text, which starts at `start_column`, and returns the column that it ends at.
pub fn Output.write(edit self, text: Str, start_column: Size) -> Size {
  for byte in text.bytes {
    if byte == '\n' { @push('\r') }
    @push(byte)
  }

  var column = start_column
  for c in text.chars {
    column = match c {
      '\n' | '\r' => 0
      '\t' => column + tab_width - column % tab_width
      '\u{8}' => max(column - 1, 0)
      else => column + unicode.char_width(c)
    }
  }

  column
}

// Returns the longest start of `text` that `write` can send in `room` bytes.
pub fn fitting(text: Str, room: Int) -> Str {
  var left = room
  for at, byte in text.bytes {
    left -= if byte == '\n' { 2 } else { 1 }
    if left < 0 { return text.first_bytes(at) }
  }

  text
}
