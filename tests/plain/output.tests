// The bytes that are on their way to a console's screen, and the column that they leave it at.
// Callers check `room` before they draw, so that an echo is never sent in part.

import unicode
import ./ring { Ring }

pub const tab_width = 8

// Rubbing out one column takes a backspace, a space and another backspace.
pub const rub_out_size = 3

const backspace: u8 = 0x08
const bell: u8 = 0x07

// The `reserve` is kept back for an interrupt or a change of mode, which can't wait for room.
pub type Output { bytes: Ring<u8>, reserve: Size, column: Size = 0 }

pub fn Output.new(capacity: Size, reserve: Size) -> Output {
  require capacity > 0

  Output { bytes: Ring<u8>.new(capacity, 0), reserve }
}

pub fn Output.room(self) -> Int { @bytes.room() - @reserve }

pub fn Output.is_empty(self) -> Bool { @bytes.size == 0 }

// Moves as many bytes as fit, and returns how many that was.
pub fn Output.drain(edit self, edit into: [u8]) -> Size {
  count = min(@bytes.size, into.size)
  @bytes.pop_into(edit into[..count])
  count
}

// Draws a printable ASCII character.
pub fn Output.draw(edit self, byte: u8) {
  @bytes.push(byte)
  @column += 1
}

// Draws printable text that takes `width` columns.
pub fn Output.draw_run(edit self, text: [u8], width: Size) {
  @bytes.extend(text)
  @column += width
}

// Draws a control character as two, such as ^C.
pub fn Output.draw_control(edit self, byte: u8) {
  @draw('^')
  @draw(byte ^ 0x40)
}

// Draws spaces up to the next tab stop, and returns how many. Sending the tab itself would leave
// the screen to choose its width, and then erasing it could back up by the wrong amount.
pub fn Output.draw_tab(edit self) -> u8 {
  width = tab_width - @column % tab_width
  for _ in 0..width { @draw(' ') }
  u8(width)
}

pub fn Output.rub_out(edit self, columns: Size) {
  for _ in 0..columns {
    @bytes.push(backspace)
    @bytes.push(' ')
    @bytes.push(backspace)
  }

  @column -= columns
}

pub fn Output.back_up(edit self, columns: Size) {
  for _ in 0..columns { @bytes.push(backspace) }
  @column -= columns
}

pub fn Output.new_row(edit self) {
  @bytes.push('\r')
  @bytes.push('\n')
  @column = 0
}

// Echoes an interrupt key and starts a new row.
pub fn Output.show_interrupt(edit self, key: u8) {
  @draw_control(key)
  @new_row()
}

pub fn Output.ring_bell(edit self) { @bytes.push(bell) }

// Sends a job's text, and follows the cursor through it so that tabs stop in the right places.
pub fn Output.write(edit self, text: Str) {
  for byte in text.bytes {
    if byte == '\n' { @bytes.push('\r') }
    @bytes.push(byte)
  }

  for c in without_sequences(text).chars {
    @column = match c {
      '\n' | '\r' => 0
      '\t' => @column + tab_width - @column % tab_width
      '\u{8}' => max(@column - 1, 0)
      else => @column + unicode.char_width(c)
    }
  }
}

// Leaves out each ESC [ that goes on to a final byte, along with what's between them.
fn without_sequences(text: Str) -> Text {
  var kept = "", open = ""
  for c in text.chars {
    if open.size >= 2 and c is '@'..='~' {
      open.clear()
    } else if (open.size == 1 and c == '[') or (open.size >= 2 and c is ' '..='?') {
      open.push_char(c)
    } else {
      kept.add(replace(edit open, ""))
      if c == '\u{1b}' { open.push_char(c) } else { kept.push_char(c) }
    }
  }

  kept + open
}

// Returns the longest end of `text`, of up to 64 bytes, that has nothing but unfinished sequences.
pub fn unfinished_end(text: Str) -> Text {
  var end = ""
  for part in reverse text.split('\u{1b}').list()[1..] {
    is_open = part == "" or (part[0] == '[' and part.bytes[1..].all(byte => byte is ' '..='?'))
    if not is_open or 1 + part.size + end.size > 64 { break }
    end = "\u{1b}{part}{end}"
  }

  end
}

// Returns the rows at the start of `text` that `write` can send in `room` bytes. If that's none,
// but over 1,000 bytes fit, the first row is cut before its last CR, backspace or escape that fits.
pub fn next_piece(text: Str, room: Int) -> Str {
  var left = room, rows_end = 0, last_control = 0
  for at, byte in text.bytes {
    left -= if byte == '\n' { 2 } else { 1 }
    if left < 0 {
      if rows_end > 0 or text.first_bytes(at).size <= 1000 { return text[..rows_end] }
      return text.first_bytes(if last_control > 0 { last_control } else { at })
    }

    if byte == '\n' { rows_end = at + 1 }
    if byte is '\r' | 0x08 | 0x1b { last_control = at }
  }

  text
}
