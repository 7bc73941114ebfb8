// Cuts a job's text to fit the output, sends its rows, and finds the column that it ends at.

import unicode
import ./control_sequence { escape }
import ./keys
import ./output { Output }
import ./screen_row { advance, tab_width }
import ./specs/echo as echoes { column_after, no_more_rows_fit, with_returns }

// A job's row of up to this many bytes is never cut. A drained output always has room for one.
const max_uncut_row = 1000

// Returns the start of `text` that should be sent now, in `room` bytes. Typing is drawn where it
// ends, so it ends between rows. Inside one, that could cover the row or break an escape sequence.
pub fn next_piece(text: Str, room: Int) -> Str {
  proved require room > -(1 << 62)
  claim text.starts_with(result) and text.bytes.is_boundary(result.size)
  claim result.size == 0 or with_returns(result).size <= room
  claim if with_returns(text).size <= room { result == text }
  claim no_more_rows_fit(text, result.size, room)
  claim if room >= max_uncut_row + 4 and text.size > 0 { result.size > 0 }
  claim if 0 < result.size < text.size and text[result.size - 1] != '\n' {
    text.size > max_uncut_row
      and every at in 0..max(result.size, max_uncut_row + 1) { text[at] != '\n' }
  }

  part = fitting(text, room)
  if part.size == text.size { return text }
  if part.bytes.find_last('\n') is some(at) { return part[..at + 1] }
  proof echoes.row_is_sent_as_it_is(part.bytes)
  if part.size <= max_uncut_row { return "" }

  // A longer row may never fit, so it's cut before its last CR, backspace or escape, if it has one.
  control = part.bytes.find_last_where(byte => byte is '\r' | 0x08 or byte == escape)
  if control is some(at) and at > 0 { part[..at] } else { part }
}

// Returns the longest start of `text` that `write` can send in `room` bytes.
fn fitting(text: Str, room: Int) -> Str {
  proved require room > -(1 << 62)
  claim text.starts_with(result) and (result.size == 0 or with_returns(result).size <= room)
  claim if with_returns(text).size <= room { result == text }
  claim text.bytes.is_boundary(result.size)
  claim result == text or with_returns(result).size > room - 4
  claim no_more_rows_fit(text, result.size, room)

  proof echoes.returns_at_most_double(text)
  if text.size * 2 <= room { return text }

  // This goes a character at a time. Cutting afterwards with `first_bytes` would rely on more than
  // that claims, which a caller's release can't prove.
  var left = room, at: Size = 0
  while text.bytes.decode_char(at) is some((_, size)) {
    invariant at <= text.size and text.bytes.is_boundary(at)
    invariant left == room - with_returns(text.bytes[..at]).size and (at == 0 or left >= 0)

    proof echoes.character_adds_its_size(text, at)
    left -= if text[at] == '\n' { 2 } else { size }
    if left < 0 {
      proof echoes.no_later_row_fits(text, at, room)
      return text[..at]
    }

    at += size
  }

  text
}

// Sends a text with CR LF for each newline, and returns where its last row starts.
pub inline fn send_rows(text: [u8], edit output: Output) -> Size {
  proved require output.fits(with_returns(text).size)
  claim output.follows(old output, with_returns(text)) and output.is_in_buffer()
  claim result <= text.size and (result == 0 or text[result - 1] == '\n')
  claim every at in result..text.size { text[at] != '\n' }

  var start: Size = 0
  while text[start..].find('\n') is some(size) {
    invariant start <= text.size and (start == 0 or text[start - 1] == '\n')
    invariant output.waiting() + with_returns(text[start..])
      == (old output).waiting() + with_returns(text)

    row = text[start..start + size]
    proof echoes.row_is_sent_as_it_is(row)
    prove with_returns(text[start..]) == row + ['\r', '\n'] + with_returns(text[start + size + 1..])
    output.extend(row)
    output.new_row()
    start += size + 1
  }

  proof echoes.row_is_sent_as_it_is(text[start..])
  output.extend(text[start..])
  start
}

// Follows the cursor through a row that starts at `start_column`, and returns where it ends.
pub inline fn end_column(row: [u8], start_column: Size) -> Size {
  proved require every byte in row { byte != '\n' }
  claim result == column_after(row, start_column)

  plain_size = row.skip(0, keys.plain)
  proof echoes.plain_bytes_take_a_column_each(row, start_column, plain_size)
  var rest = row[plain_size..], column = advance(start_column, plain_size)
  while not rest.is_empty() {
    invariant every byte in rest { byte != '\n' }
    invariant column_after(rest, column) == column_after(row, start_column)

    if control_sequence.size_at_start(rest) is some(skipped) {
      rest = rest[skipped..]
    } else if rest.decode_char(0) is some((c, size)) {
      prove utf8_whole(rest, 0) and size == utf8_width(rest[0]) and Int(c) == utf8_point(rest, 0)
      (rest, column) = (rest[size..], next_column(c, column))
    } else {
      rest = rest[1..]
    }
  }

  column
}

inline fn next_column(c: Char, column: Size) -> Size {
  claim c == '\n' or result == echoes.column_after_point(Int(c), column)

  match c {
    ' '..='~' => advance(column, 1)
    '\r' => 0
    '\t' => advance(column, tab_width - column % tab_width)
    '\u{8}' => max(column - 1, 0)
    else => advance(column, unicode.char_width(c))
  }
}
