// The bytes that the screen is sent. Only claims use this.

import unicode
import ./columns { last_shown, last_start, span, width_of, widths_of }

// The most that one byte of text can send. That's when it completes a character of four bytes, and
// first rubs out the three that were shown as strays.
pub const longest_echo = 13

// The echo of the last character of `text`, in a line that starts at `column`, and whose first
// `shown` bytes are on the screen.
pub spec fn last_echo(text: [u8], column: Int, shown: Int) -> [u8] {
  require 0 <= shown < text.size
  claim 1 <= result.size <= if shown <= last_start(text) { 8 } else { longest_echo }

  key = text[text.size - 1]
  start = last_start(text)
  match key {
    ' '..='~' => [key]
    '\t' => blanks(8 - max(column + width_of(text[..start], column), 0) % 8)
    0..=0x1f => ['^', u8(key + 64)]
    0x7f => ['^', '?']
    // Any of its bytes that were shown as strays are rubbed out.
    else => rub_outs(shown - start) + if last_shown(text) is none { ['?'] } else { text[start..] }
  }
}

// The echo of the bytes after the first `from`, when `text` is typed at `column` with no mistakes.
// A character that starts among them is sent in one piece.
pub spec fn clean_echo(text: [u8], column: Int, from: Int) -> [u8] {
  decreases text.size

  if text.size <= max(from, 0) { return [] }
  shown = if last_start(text) >= max(from, 0) { last_start(text) } else { text.size - 1 }
  clean_echo(text[..shown], column, from) + last_echo(text, column, shown)
}

// Takes the bytes from `start` on off the screen. What's after the cursor is blanked, and what's
// before it is rubbed out.
pub spec fn clearing(text: [u8], column: Int, start: Int, cursor: Int) -> [u8] {
  require 0 <= start <= cursor <= text.size

  ahead = span(text, column, cursor, text.size)
  repeated(' ', ahead) + repeated(8, ahead) + rub_outs(span(text, column, start, cursor))
}

// Types them again, and backs up to the cursor.
pub spec fn retyping(text: [u8], column: Int, start: Int, cursor: Int) -> [u8] {
  require 0 <= start <= text.size, 0 <= cursor <= text.size
  claim result.size <= retype_room(text.size, start, cursor) by {
    clean_echo_is_short(text, column, start)
  }

  clean_echo(text, column, start) + repeated(8, span(text, column, cursor, text.size))
}

// The most that this can send, for a line of `size` bytes.
pub spec fn retype_room(size: Int, start: Int, cursor: Int) -> Int {
  8 * (size - start) + 8 * (size - cursor) + if 0 < start < size { 5 } else { 0 }
}

// The room that's kept to clear and retype, if each byte may come back as wide as a tab.
pub spec fn redraw_room(text: [u8], column: Int, start: Int, cursor: Int) -> Int {
  require 0 <= start <= cursor <= text.size
  claim 0 <= result <= 32 * (text.size - start)

  2 * span(text, column, cursor, text.size)
    + 3 * span(text, column, start, cursor)
    + 8 * (text.size - start)
    + 8 * (text.size - cursor)
}

// The cursor backs up to go left, and draws what it passes over to go right.
pub spec fn moving(text: [u8], column: Int, from: Int, to: Int) -> [u8] {
  require 0 <= from <= text.size, 0 <= to <= text.size
  claim result.size <= move_room(text, column, from, to)

  if to < from {
    repeated(8, span(text, column, to, from))
  } else {
    drawing(text, column, from, to)
  }
}

// Draws the line from `start` on over what's there, and backs up to the cursor.
pub spec fn redrawing(text: [u8], column: Int, start: Int, cursor: Int) -> [u8] {
  opaque

  require 0 <= start <= cursor <= text.size
  claim result.size <= 8 * (text.size - start) + 8 * (text.size - cursor)

  moving(text, column, start, text.size) + moving(text, column, text.size, cursor)
}

pub spec fn move_room(text: [u8], column: Int, from: Int, to: Int) -> Int {
  require 0 <= from <= text.size, 0 <= to <= text.size
  claim 0 <= result <= 8 * text.size

  if to < from { span(text, column, to, from) } else { 8 * (to - from) }
}

// The characters from `from` up to `to`, as they stand on the screen.
pub spec fn drawing(text: [u8], column: Int, from: Int, to: Int) -> [u8] {
  require 0 <= from, to <= text.size
  decreases text.size + 4 - from
  claim result.size <= 8 * max(to - from, 0)

  if from >= to { return [] }
  shape_at(text, column, from) + drawing(text, column, from + size_at(text, from), to)
}

// The size of the UTF-8 character at `at`. A byte that doesn't start one stands alone.
pub spec fn size_at(text: [u8], at: Int) -> Int {
  require 0 <= at < text.size
  claim 1 <= result <= 4

  if utf8_whole(text, at) { utf8_width(text[at]) } else { 1 }
}

pub spec fn shape_at(text: [u8], column: Int, at: Int) -> [u8] {
  opaque

  require 0 <= at < text.size
  claim result.size <= 8

  key = text[at]
  match key {
    ' '..='~' => [key]
    '\t' => blanks(widths_of(text, column)[at])
    0..=0x1f => ['^', u8(key + 64)]
    0x7f => ['^', '?']
    _ if not utf8_whole(text, at) => ['?']
    else => {
      c = Char.of(u32.wrap(utf8_point(text, at))) else return ['?']
      is_hidden = c.is_unsafe_to_print() or (at == 0 and unicode.char_width(c) == 0)
      if is_hidden { ['?'] } else { text[at..at + utf8_width(key)] }
    }
  }
}

pub spec fn repeated(byte: u8, count: Int) -> [u8] {
  decreases count
  claim result.size == max(count, 0) and every at in 0..result.size { result[at] == byte }

  if count <= 0 { [] } else { repeated(byte, count - 1) + [byte] }
}

pub spec fn blanks(count: Int) -> [u8] {
  require 0 <= count <= 8

  spaces: [u8] = [' ', ' ', ' ', ' ', ' ', ' ', ' ', ' ']
  spaces[..count]
}

// A backspace, a space and a backspace, for each column.
pub spec fn rub_outs(count: Int) -> [u8] {
  decreases count
  claim result.size == 3 * max(count, 0)
  claim every at in 0..result.size {
    result[at] == if at % 3 == 1 { ' ' } else { 8 }
  }

  if count <= 0 { [] } else { rub_outs(count - 1) + [8, ' ', 8] }
}

// A job's text, with CR LF for each newline.
pub spec fn with_returns(text: [u8]) -> [u8] {
  text.flat_map(byte => if byte == '\n' { ['\r', '\n'] } else { [byte] })
}

// Whether every row that ends after the first `count` bytes is too much to send in `room`.
pub spec fn no_more_rows_fit(text: [u8], count: Size, room: Int) -> Bool {
  every at in count..text.size { text[at] != '\n' or with_returns(text[..at + 1]).size > room }
}

// Where a job's text leaves the cursor, if it starts at `column`.
pub spec fn column_after(text: [u8], column: Int) -> Int {
  decreases text.size

  if text.size == 0 { return column }
  if sequence_size(text) > 0 { return column_after(text[sequence_size(text)..], column) }
  if not utf8_whole(text, 0) { return column_after(text[1..], column) }
  column_after(text[utf8_width(text[0])..], column_after_point(utf8_point(text, 0), column))
}

// The size of the control sequence that `text` starts with, or 0 if there isn't a whole one.
pub spec fn sequence_size(text: [u8]) -> Int {
  claim 0 <= result <= text.size and every at in 0..result { text[at] != '\n' }

  if text.size < 3 or text[0] != 0x1b or text[1] != '[' { return 0 }
  count = text[2..].find_where(byte => byte is not 0x20..=0x3f) else return 0
  if text[2 + count] is 0x40..=0x7e { count + 3 } else { 0 }
}

pub spec fn column_after_point(point: Int, column: Int) -> Int {
  opaque

  match point {
    0x20..=0x7e => column + 1
    0x0a | 0x0d => 0
    0x09 => (column / 8 + 1) * 8
    0x08 => max(column - 1, 0)
    else => if Char.of(u32.wrap(point)) is some(c) {
      column + unicode.char_width(c)
    } else {
      column
    }
  }
}

pub proof fn newline_resets_column(text: [u8], column: Int, at: Int) {
  require 0 <= at < text.size, text[at] == '\n'
  decreases at
  claim column_after(text, column) == column_after(text[at + 1..], 0)

  if sequence_size(text) > 0 {
    newline_resets_column(text[sequence_size(text)..], column, at - sequence_size(text))
  } else if at > 0 {
    size = if utf8_whole(text, 0) { utf8_width(text[0]) } else { 1 }
    next = if utf8_whole(text, 0) {
      column_after_point(utf8_point(text, 0), column)
    } else {
      column
    }

    newline_resets_column(text[size..], next, at - size)
  }
}

pub proof fn plain_bytes_take_a_column_each(text: [u8], column: Int, count: Int) {
  require 0 <= count <= text.size, every at in 0..count { text[at] is ' '..='~' }
  decreases count
  claim column_after(text, column) == column_after(text[count..], column + count)

  if count > 0 {
    plain_bytes_take_a_column_each(text[1..], column + 1, count - 1)
  }
}

pub proof fn returns_at_most_double(text: [u8]) {
  decreases text.size
  claim text.size <= with_returns(text).size <= 2 * text.size

  if text.last() is some(last) { returns_at_most_double(text[..text.size - 1]) }
}

pub proof fn row_is_sent_as_it_is(row: [u8]) {
  require every byte in row { byte != '\n' }
  claim with_returns(row) == row
}

pub proof fn character_adds_its_size(text: [u8], at: Int) {
  require is_utf8(text), 0 <= at < text.size, text.is_boundary(at)

  spec size = utf8_width(text[at])
  claim utf8_whole(text, at) and text.is_boundary(at + size)
  claim with_returns(text[..at + size]).size
    == with_returns(text[..at]).size + if text[at] == '\n' { 2 } else { size }
}

// If the character at `at` doesn't fit, nor does any row that ends with it or after it.
pub proof fn no_later_row_fits(text: [u8], at: Size, room: Int) {
  require at < text.size, utf8_whole(text, at)
  require with_returns(text[..at + utf8_width(text[at])]).size > room
  claim no_more_rows_fit(text, at, room)
}

pub proof fn returns_add_up(text: [u8], cut: Int, end: Int) {
  require 0 <= cut <= end <= text.size
  claim with_returns(text[..end]).size
    == with_returns(text[..cut]).size + with_returns(text[cut..end]).size
}

// Echoing takes at most eight bytes for each that's typed, or five more if they complete a
// character that began earlier.
pub proof fn clean_echo_is_short(text: [u8], column: Int, from: Int) {
  require 0 <= from <= text.size
  decreases text.size
  claim clean_echo(text, column, from).size
    <= 8 * (text.size - from) + if 0 < from < text.size { 5 } else { 0 }

  if from < text.size {
    if from <= last_start(text) { clean_echo_is_short(text[..last_start(text)], column, from) }
  }
}

// Whether every character that starts from `from` up to `at` also ends by then.
pub spec fn splits_nothing(text: [u8], from: Int, at: Int) -> Bool {
  opaque

  require 0 <= from <= at <= text.size
  claim result or from < at

  every start in from..at { start + size_at(text, start) <= at }
}

// Going forward finds the same characters as looking back does.
pub proof fn next_character_is_echoed(text: [u8], column: Int, from: Int, at: Int, end: Int) {
  require 0 <= from <= at < text.size, splits_nothing(text, from, at), end == at + size_at(text, at)
  claim end <= text.size and splits_nothing(text, from, end)
  claim clean_echo(text[..end], column, from)
    == clean_echo(text[..at], column, from) + last_echo(text[..end], column, at)
}
