// The columns that a line takes if it's typed with no mistakes, and how far each move or erase
// goes. It all follows from the line's bytes and where it starts. Only claims use this.

import unicode
import ../keys { Extent, Motion }

// The width of each byte of `text`, if it starts at `column`. A character's width goes with its
// first byte, and its other bytes have 0.
pub spec fn widths_of(text: [u8], column: Int) -> [Int] {
  decreases text.size
  claim result.size == text.size and (text.size == 0 or result[0] > 0)
  claim every width in result { 0 <= width <= 8 }
  claim 0 <= result.sum() <= 8 * text.size

  if text.size == 0 { return [] }
  before = widths_of(text[..last_start(text)], column)
  before + [last_width(text, column + before.sum())] + zeros(text.size - last_start(text) - 1)
}

pub spec fn width_of(text: [u8], column: Int) -> Int { widths_of(text, column).sum() }

// The columns that the bytes from `start` to `end` take. A character counts with its first byte, so
// a cursor that's inside one is shown at its end.
pub spec fn span(text: [u8], column: Int, start: Int, end: Int) -> Int {
  require 0 <= start <= end <= text.size
  claim 0 <= result <= 8 * (end - start)

  widths_of(text, column)[start..end].sum()
}

pub spec fn zeros(count: Int) -> [Int] {
  match count {
    1 => [0]
    2 => [0, 0]
    3 => [0, 0, 0]
    else => []
  }
}

// Where the last UTF-8 character starts. A byte that doesn't end one stands alone.
pub spec fn last_start(text: [u8]) -> Int {
  opaque

  require text.size > 0
  claim max(text.size - 4, 0) <= result < text.size
  claim if text[text.size - 1] < 0x80 { result == text.size - 1 }

  if ends_with_character(text, 2) { return text.size - 2 }
  if ends_with_character(text, 3) { return text.size - 3 }
  if ends_with_character(text, 4) { return text.size - 4 }
  text.size - 1
}

pub spec fn ends_with_character(text: [u8], size: Int) -> Bool {
  start = text.size - size
  0 <= start < text.size and utf8_whole(text, start) and utf8_width(text[start]) == size
}

// The character of several bytes that `text` ends with, unless it has to be shown as a ?.
pub spec fn last_shown(text: [u8]) -> Char? {
  opaque

  require text.size > 0
  claim if last_start(text) == text.size - 1 { result is none }

  start = last_start(text)
  if start == text.size - 1 { return none }
  c = Char.of(u32.wrap(utf8_point(text, start))) else return none
  if c.is_unsafe_to_print() or (start == 0 and unicode.char_width(c) == 0) { none } else { c }
}

// Whether `text` starts with a stray byte or an accent.
pub spec fn may_join(text: [u8]) -> Bool {
  opaque

  claim if result { text.size > 0 }

  if text.size == 0 or text[0] < 0x80 { return false }
  if not utf8_whole(text, 0) { return true }
  Char.of(u32.wrap(utf8_point(text, 0))) is some(c) and unicode.char_width(c) == 0
}

// The width of the last character, if that starts at `column`.
pub spec fn last_width(text: [u8], column: Int) -> Int {
  require text.size > 0
  claim 0 <= result <= 8 and (result > 0 or last_start(text) > 0)

  match text[text.size - 1] {
    ' '..='~' => 1
    '\t' => 8 - max(column, 0) % 8
    0..=0x1f | 0x7f => 2
    else => if last_shown(text) is some(c) { unicode.char_width(c) } else { 1 }
  }
}

// How many of the bytes before `end` an erase key leaves.
pub spec fn kept_size(text: [u8], column: Int, end: Int, extent: Extent) -> Int {
  require 0 <= end <= text.size
  claim 0 <= result <= end

  // An erase key always erases something, if there's anything to erase.
  claim end == 0 or result < end

  widths = widths_of(text, column)
  match extent {
    :character => character_start(widths, end)
    :word => run_start(text, widths, run_start(text, widths, end, true), false)
    :line => 0
  }
}

// Where the character that stops at `end` starts. Its accents have no width, and go with it.
pub spec fn character_start(widths: [Int], end: Int) -> Int {
  require 0 <= end <= widths.size
  decreases end
  claim 0 <= result <= max(end - 1, 0) and (result == 0 or widths[result] != 0)

  if end <= 1 {
    0
  } else if widths[end - 1] != 0 {
    end - 1
  } else {
    character_start(widths, end - 1)
  }
}

// Where the run of blanks, or of other characters, that stops at `end` starts.
pub spec fn run_start(text: [u8], widths: [Int], end: Int, is_blank: Bool) -> Int {
  require 0 <= end <= text.size, widths.size == text.size
  decreases end
  claim 0 <= result <= end and (result == 0 or result == end or widths[result] != 0)

  start = character_start(widths, end)
  if end == 0 or (text[start] is ' ' | '\t') != is_blank { return end }
  run_start(text, widths, start, is_blank)
}

// The first place from `at` on that isn't inside a character.
pub spec fn next_boundary(widths: [Int], at: Int) -> Int {
  require 0 <= at <= widths.size
  decreases widths.size - at
  claim at <= result <= widths.size and (result == widths.size or widths[result] != 0)

  if at == widths.size or widths[at] != 0 { at } else { next_boundary(widths, at + 1) }
}

// Where the run of blanks, or of other characters, that starts at `start` stops.
pub spec fn run_end(text: [u8], widths: [Int], start: Int, is_blank: Bool) -> Int {
  require 0 <= start <= text.size, widths.size == text.size
  decreases text.size - start
  claim start <= result <= text.size

  if start == text.size or (text[start] is ' ' | '\t') != is_blank { return start }
  run_end(text, widths, next_boundary(widths, start + 1), is_blank)
}

// Where a move from `start` ends.
pub spec fn moved_to(text: [u8], column: Int, start: Int, motion: Motion) -> Int {
  require 0 <= start <= text.size
  claim 0 <= result <= text.size

  widths = widths_of(text, column)
  match motion {
    :left => kept_size(text, column, start, :character)
    :right => next_boundary(widths, min(start + 1, text.size))
    :word_left => kept_size(text, column, start, :word)
    :word_right => run_end(text, widths, run_end(text, widths, start, true), false)
    :home => 0
    :end => text.size
  }
}

// A line that's cut between two characters has the widths that it had before.
pub proof fn cut_keeps_widths(text: [u8], column: Int, end: Int) {
  require 0 <= end <= text.size
  require end == 0 or end == text.size or widths_of(text, column)[end] != 0
  decreases text.size
  claim widths_of(text[..end], column) == widths_of(text, column)[..end]

  if 0 < end < text.size { cut_keeps_widths(text[..last_start(text)], column, end) }
}

// A byte that doesn't complete a character leaves the earlier widths as they were.
pub proof fn lone_byte_adds_width(text: [u8], column: Int) {
  require text.size > 0, last_start(text) == text.size - 1

  spec before = widths_of(text[..text.size - 1], column)
  claim widths_of(text, column) == before + [last_width(text, column + before.sum())]
  claim width_of(text, column) == before.sum() + last_width(text, column + before.sum())
}

// Until a character's last byte comes, each of the others takes one column.
pub proof fn partial_character_widths(text: [u8], column: Int, end: Int) {
  require text.size > 0, last_start(text) <= end < text.size
  decreases end

  spec start = last_start(text)
  spec widths = widths_of(text[..end], column)
  claim widths[..start] == widths_of(text[..start], column)
  claim every at in start..end { widths[at] == 1 }
  claim widths.sum() == width_of(text[..start], column) + end - start

  if end > start {
    partial_character_widths(text, column, end - 1)
    prove last_start(text[..end]) == end - 1 and text[end - 1] >= 0x80
  }
}
