// The bytes that the screen is sent. Only claims use this.

import ./columns { last_shown, last_start, width_of }

// The echo of the last byte of `text`, in a line that starts at `column`.
pub spec fn last_echo(text: [u8], column: Int) -> [u8] {
  require text.size > 0
  claim 1 <= result.size <= 13

  key = text[text.size - 1]
  start = last_start(text)
  match key {
    ' '..='~' => [key]
    '\t' => blanks(8 - max(column + width_of(text[..start], column), 0) % 8)
    0..=0x1f => ['^', u8(key + 64)]
    0x7f => ['^', '?']
    // Each earlier byte of the character was shown as a ?.
    else => rub_outs(text.size - 1 - start)
      + if last_shown(text) is none { ['?'] } else { text[start..] }
  }
}

// The echo of `text`, typed from `column` with no mistakes.
pub spec fn clean_echo(text: [u8], column: Int) -> [u8] {
  decreases text.size

  if text.size == 0 { return [] }
  clean_echo(text[..text.size - 1], column) + last_echo(text, column)
}

pub spec fn blanks(count: Int) -> [u8] {
  require 0 <= count <= 8

  spaces: [u8] = [' ', ' ', ' ', ' ', ' ', ' ', ' ', ' ']
  spaces[..count]
}

// A backspace, a space and a backspace, for each column.
pub spec fn rub_outs(count: Int) -> [u8] {
  decreases count
  claim result.size == 3 * max(count, 0)
  claim every at in 0..result.size {
    result[at] == if at % 3 == 1 { ' ' } else { 8 }
  }

  if count <= 0 { [] } else { rub_outs(count - 1) + [8, ' ', 8] }
}

// A job's text, with CR LF for each newline.
pub spec fn with_returns(text: [u8]) -> [u8] {
  text.flat_map(byte => if byte == '\n' { ['\r', '\n'] } else { [byte] })
}

pub proof fn returns_at_most_double(text: [u8]) {
  decreases text.size
  claim text.size <= with_returns(text).size <= 2 * text.size

  if text.last() is some(last) {
    returns_at_most_double(text[..text.size - 1])
    prove with_returns(text) == with_returns(text[..text.size - 1]) + with_returns([last])
  }
}

pub proof fn row_is_sent_as_it_is(row: [u8]) {
  require every byte in row { byte != '\n' }
  claim with_returns(row) == row
}

// Echoing a line takes at most eight bytes for each of its own.
pub proof fn clean_echo_is_short(text: [u8], column: Int) {
  decreases text.size
  claim clean_echo(text, column).size <= 8 * text.size

  if text.size > 0 {
    clean_echo_is_short(text[..last_start(text)], column)
    partial_character_echo(text, column, text.size - 1)
  }
}

proof fn partial_character_echo(text: [u8], column: Int, end: Int) {
  require text.size > 0, last_start(text) <= end < text.size
  decreases end

  spec start = last_start(text)
  claim clean_echo(text[..end], column).size == clean_echo(text[..start], column).size + end - start

  if end > start {
    partial_character_echo(text, column, end - 1)
    prove last_start(text[..end]) == end - 1 and text[end - 1] >= 0x80 by {
      unfold last_start(text)
      unfold last_start(text[..end])
    }

    prove text[..end][..end - 1] == text[..end - 1]
  }
}
