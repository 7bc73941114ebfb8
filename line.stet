// How the line that's being typed looks on the screen. Its bytes are in the input, and are passed
// to these methods as `text`. Printable ASCII takes a column for each byte, so typing or erasing it
// changes nothing here.

import unicode
import ./keys { Extent, Motion, is_plain }
import ./output { Output, rub_out_size }
import ./screen_row { advance, tab_width }
import ./specs/columns {
  character_start, kept_size, last_start, moved_to, next_boundary, run_end, run_start, span,
  width_of, widths_of,
}
import ./specs/echo as echoes {
  clean_echo, clearing, drawing, last_echo, move_room, moving, redraw_room, retyping, rub_outs,
  shape_at, size_at,
}

// The most output that adding one byte can cause. That's when it completes a character of four
// bytes, whose first three were shown as strays.
pub const max_echo_size = 3 * rub_out_size + 4

// Stands for a byte that isn't part of a whole character, or for a character that can't be shown.
pub const placeholder: u8 = '?'

// What the last byte of a line is echoed as.
pub type Look =
  | plain
  | tab(u8)  // This many spaces.
  | control
  // The character from this place on, or a placeholder if it isn't printable. The byte may have
  // joined strays into that, so the picture never depends on the edits that led to the line.
  | high(Size, Bool)

pub type Line {
  // The columns that each character took when it was echoed, so erasing never has to work them out
  // again. That's stored at its first byte, and its other bytes and its accents have 0. The entries
  // for printable ASCII aren't used.
  widths: List<u8>,
  pub readonly start_column: Size = 0,
  // The line's width, less its size in bytes.
  extra_width: Int = 0,
}
  claim every pub method { @capacity() == old @capacity() }

// Whether the widths are those that `text` would have if it had been typed with no mistakes.
pub spec fn Line.measures(self, text: [u8]) -> Bool {
  opaque

  claim if result {
    text.size <= @widths.size and text.size + @extra_width == width_of(text, @start_column)
  }

  claim if text.size == 0 { result == (@extra_width == 0) }

  widths = widths_of(text, @start_column)
  text.size <= @widths.size
    and text.size + @extra_width == widths.sum()
    and every at in 0..text.size {
      widths[at] == if text[at] is ' '..='~' { 1 } else { @widths[at] }
    }
}

// These three let the shortcuts for printable ASCII leave the line alone.
pub proof fn Line.plain_key_needs_no_record(self, text: [u8], key: u8) {
  require @measures(text), key is ' '..='~', text.size < @capacity()
  claim @measures(text + [key])
}

pub proof fn Line.plain_keys_need_no_record(self, text: [u8], run: [u8]) {
  require @measures(text), text.size + run.size <= @capacity()
  require every key in run { key is ' '..='~' }
  decreases run.size
  claim @measures(text + run)

  if run.size > 0 { @plain_keys_need_no_record(text, run[..run.size - 1]) }
}

pub proof fn Line.plain_erase_needs_no_record(self, text: [u8]) {
  require @measures(text), text.size > 0, text[text.size - 1] is ' '..='~'
  claim @measures(text[..text.size - 1])
  claim kept_size(text, @start_column, text.size, :character) == text.size - 1
}

// Whether `text` can be cut at `at` without splitting a character or parting it from its accents.
pub spec fn Line.can_cut(self, text: [u8], at: Int) -> Bool {
  at == 0 or (0 < at < text.size and widths_of(text, @start_column)[at] != 0)
}

pub fn Line.new(capacity: Size) -> Line {
  claim result.capacity() == capacity and result.start_column == 0 and result.measures([])

  Line { widths: List.filled(capacity, u8(0)) }
}

pub fn Line.capacity(self) -> Size { @widths.size }

inline fn Line.set_width(edit self, at: Size, width: u8) {
  @widths[at] = width
  @extra_width += Int(width) - 1
}

fn Line.width_at(self, text: [u8], at: Size) -> u8 {
  proved require at < text.size, text.size <= @capacity()

  if is_plain(text[at]) { 1 } else { @widths[at] }
}

// Records the last byte of `text`, and echoes the character that it ends. The first `shown` bytes
// are on the screen already.
pub fn Line.echo(edit self, text: [u8], shown: Size, edit output: Output) {
  require text.size > 0
  proved require @measures(text[..text.size - 1]), shown < text.size <= @capacity()
  proved require output.fits(last_echo(text, @start_column, shown).size)
  claim output.follows(old output, last_echo(text, old @start_column, shown))
  claim @measures(text) and @start_column == old @start_column

  byte = text[text.size - 1]
  match @measure_last(text) {
    :plain => output.push(byte)
    :tab(width) => output.push_spaces(width)
    :control => output.push_control(byte)
    :high(start, is_printable) => {
      if start < shown { output.rub_out(shown - start) }
      if is_printable { output.extend(text[start..]) } else { output.push(placeholder) }
    }
  }
}

// Records the bytes from `start` on, and echoes nothing.
pub inline fn Line.measure(edit self, text: [u8], start: Size) {
  proved require start <= text.size <= @capacity(), @measures(text[..start])
  claim @measures(text) and @start_column == old @start_column

  for at in start..text.size { _ = @measure_last(text[..at + 1]) }
}

// Records the width of the last byte of `text`, and returns what it has to be echoed as.
pub inline fn Line.measure_last(edit self, text: [u8]) -> Look {
  proved require 0 < text.size <= @capacity(), @measures(text[..text.size - 1])
  claim @measures(text) and @start_column == old @start_column

  at = text.size - 1
  match text[at] {
    ' '..='~' => :plain
    '\t' => :tab(@add_tab(text[..at]))
    0..=0x1f | 0x7f => {
      @set_width(at, 2)
      :control
    }
    else => {
      (start, is_printable) = @add_high_byte(text)
      :high(start, is_printable)
    }
  }
}

// Records a tab that's typed after `text`, and returns how many spaces reach the next tab stop.
// Sending the tab itself would leave the screen to choose its width, and then erasing it could back
// up by the wrong amount.
pub inline fn Line.add_tab(edit self, text: [u8]) -> u8 {
  proved require @measures(text), text.size < @capacity()
  claim @measures(text + ['\t']) and @start_column == old @start_column
  claim result == 8 - (@start_column + width_of(text, @start_column)) % 8

  at = text.size
  column = u64(@start_column + at + @extra_width)
  width = u8(tab_width - column % tab_width)
  @set_width(at, width)
  width
}

// Returns the character of several bytes that `text` ends with, and its size.
inline fn last_character(text: [u8]) -> (Char, Size)? {
  proved require text.size > 0
  claim if result is some((c, size)) {
    size >= 2
      and size == text.size - last_start(text)
      and Int(c) == utf8_point(text, last_start(text))
  } else {
    last_start(text) == text.size - 1
  }

  proof unfold last_start(text)

  for size in 1..=min(4, text.size) {
    // A character's first byte starts with a 1 for each of its bytes, and the others with just one.
    first = text[text.size - size]
    if first is 0x80..=0xbf { continue }
    if size == 1 or (~first).leading_zeros() != size { break }
    return text.decode_char(text.size - size)
  }

  none
}

// Records a last byte that isn't ASCII. Returns where its character starts, and whether that can be
// shown as it is.
inline fn Line.add_high_byte(edit self, text: [u8]) -> (Size, Bool) {
  proved require 0 < text.size <= @capacity(), @measures(text[..text.size - 1])
  proved require text[text.size - 1] >= 0x80
  claim result.0 == last_start(text) and result.1 == (columns.last_shown(text) is not none)
  claim @measures(text) and @capacity() == old @capacity() and @start_column == old @start_column

  if last_character(text) is some((c, size)) {
    return (text.size - size, @add_character(text, c, size))
  }

  @set_width(text.size - 1, 1)
  (text.size - 1, false)
}

// Records a last byte that completes the character `c`, whose earlier bytes were each counted as a
// stray. Returns whether that can be shown as it is.
fn Line.add_character(edit self, text: [u8], c: Char, size: Size) -> Bool {
  require 2 <= size <= text.size
  proved require @measures(text[..text.size - 1]), text.size <= @capacity()
  proved require size == text.size - last_start(text), Int(c) == utf8_point(text, last_start(text))
  claim result == (columns.last_shown(text) is not none)
  claim @measures(text) and @capacity() == old @capacity() and @start_column == old @start_column

  start = text.size - size
  width = unicode.char_width(c)
  proof {
    columns.partial_character_widths(text, @start_column, text.size - 1)
    unfold @measures(text[..text.size - 1])
    prove every at in start..text.size { text[at] >= 0x80 } by { unfold last_start(text) }
    prove @widths[start] == 1
    unfold columns.last_shown(text)
  }

  for at in start + 1..text.size {
    invariant @capacity() == old @capacity() and @start_column == old @start_column
    invariant @extra_width == old @extra_width - (at - start - 1)
    invariant every i in 0..at {
      @widths[i] == if i <= start { (old @widths)[i] } else { 0 }
    }

    @set_width(at, 0)
  }

  is_printable = not needs_placeholder(c, width, start)
  if is_printable { @set_width(start, u8(width)) }
  proof unfold @measures(text)
  is_printable
}

// Whether `text` starts with a stray byte or an accent, whose look can depend on what's before it.
pub fn may_join(text: [u8]) -> Bool {
  claim result == columns.may_join(text)

  if text.is_empty() or text[0] < 0x80 { return false }
  (c, _) = text.decode_char(0) else return true
  prove Int(c) == utf8_point(text, 0)
  unicode.char_width(c) == 0
}

// An accent that starts the line would land on the prompt, where it could never be rubbed out.
inline fn needs_placeholder(c: Char, width: Int, start: Size) -> Bool {
  c.is_unsafe_to_print() or (width == 0 and start == 0)
}

// Returns where the character, the word or the whole line that's before `end` starts.
pub fn Line.start_of(self, text: [u8], end: Size, extent: Extent) -> Size {
  proved require @measures(text), end <= text.size
  claim result == kept_size(text, @start_column, end, extent) and @can_cut(text, result)

  match extent {
    :character => if end == 0 { 0 } else { @character_before(text, end) }
    :word => @run_before(text, @run_before(text, end, is_blank: true), is_blank: false)
    :line => 0
  }
}

fn Line.character_before(self, text: [u8], end: Size) -> Size {
  require 0 < end <= text.size
  proved require @measures(text)
  claim result < end
  claim result == character_start(widths_of(text, @start_column), end)

  var start = end - 1
  spec widths = widths_of(text, @start_column)
  while @width_at(text, start) == 0 {
    invariant 0 <= start < end
      and character_start(widths, start + 1) == character_start(widths, end)

    start -= 1
  }

  start
}

// Returns the start of the run of blanks, or of other characters, that stops at `end`.
fn Line.run_before(self, text: [u8], end: Size, is_blank: Bool) -> Size {
  require end <= text.size
  proved require @measures(text)
  claim result == run_start(text, widths_of(text, @start_column), end, is_blank)

  var start = end
  spec widths = widths_of(text, @start_column)
  while start > 0 {
    invariant start <= end
      and run_start(text, widths, start, is_blank) == run_start(text, widths, end, is_blank)

    previous = @character_before(text, start)
    if (text[previous] is ' ' | '\t') != is_blank { break }
    start = previous
  }

  start
}

// Returns `at`, or if that's inside a character, that character's start.
pub fn Line.boundary_before(self, text: [u8], at: Size) -> Size {
  proved require @measures(text), at < text.size
  claim result == character_start(widths_of(text, @start_column), at + 1)
  claim result <= at and @can_cut(text, result)

  @character_before(text, at + 1)
}

// Returns `at`, or if that's inside a character, that character's end.
pub fn Line.boundary_from(self, text: [u8], at: Size) -> Size {
  proved require @measures(text), at <= text.size
  claim result == next_boundary(widths_of(text, @start_column), at)

  var end = at
  spec widths = widths_of(text, @start_column)
  while end < text.size and @width_at(text, end) == 0 {
    invariant at <= end <= text.size and next_boundary(widths, end) == next_boundary(widths, at)

    end += 1
  }

  end
}

// Returns the end of the run of blanks, or of other characters, that starts at `start`.
fn Line.run_after(self, text: [u8], start: Size, is_blank: Bool) -> Size {
  proved require @measures(text), start <= text.size
  claim result == run_end(text, widths_of(text, @start_column), start, is_blank)

  var end = start
  spec widths = widths_of(text, @start_column)
  while end < text.size and (text[end] is ' ' | '\t') == is_blank {
    invariant end <= text.size
      and run_end(text, widths, end, is_blank) == run_end(text, widths, start, is_blank)

    end = @boundary_from(text, end + 1)
  }

  end
}

// Returns where a move from the boundary at `start` ends.
pub fn Line.destination(self, text: [u8], start: Size, motion: Motion) -> Size {
  proved require @measures(text), start <= text.size
  claim result == moved_to(text, @start_column, start, motion)

  match motion {
    :left => @start_of(text, start, :character)
    :right => if start == text.size { start } else { @boundary_from(text, start + 1) }
    :word_left => @start_of(text, start, :word)
    :word_right => @run_after(text, @run_after(text, start, is_blank: true), is_blank: false)
    :home => 0
    :end => text.size
  }
}

// The most output that a move can cause. No byte is wider than a tab.
pub fn Line.move_size(self, text: [u8], from: Size, to: Size) -> Int {
  proved require @measures(text), from <= text.size, to <= text.size
  claim result == move_room(text, @start_column, from, to)

  if to < from { @width_between(text, to, from) } else { (to - from) * tab_width }
}

// Moves the screen's cursor. The only way to go right is to draw what's there again.
pub fn Line.move(self, text: [u8], from: Size, to: Size, edit output: Output) {
  proved require @measures(text), from <= text.size, to <= text.size
  proved require output.fits(move_room(text, @start_column, from, to))
  claim output.follows(old output, moving(text, @start_column, from, to))

  if to < from { output.back_up(@width_between(text, to, from)) }
  var at = from
  spec all = output.waiting() + drawing(text, @start_column, from, to)
  while at < to {
    invariant output.waiting() + drawing(text, @start_column, at, to) == all

    at += @draw(text, at, edit output)
  }
}

// Draws the UTF-8 character or the stray byte at `at` again, and returns its size.
fn Line.draw(self, text: [u8], at: Size, edit output: Output) -> Size {
  proved require @measures(text), at < text.size
  proved require output.fits(shape_at(text, @start_column, at).size)
  claim output.follows(old output, shape_at(text, @start_column, at))
  claim result == size_at(text, at)

  byte = text[at]
  match byte {
    ' '..='~' => output.push(byte)
    '\t' => output.push_spaces(@widths[at])
    0..=0x1f | 0x7f => output.push_control(byte)
    _ if text.decode_char(at) is some((c, size)) => {
      prove utf8_whole(text, at) and Int(c) == utf8_point(text, at)
      if needs_placeholder(c, unicode.char_width(c), at) {
        output.push(placeholder)
      } else {
        output.extend(text[at..at + size])
      }

      return size
    }
    else => output.push(placeholder)
  }

  1
}

// How many columns the whole line takes.
fn Line.width(self, text: [u8]) -> Size {
  proved require @measures(text)

  text.size + @extra_width
}

// How many columns the line takes from `start` on.
pub fn Line.width_from(self, text: [u8], start: Size) -> Size {
  proved require @measures(text), @can_cut(text, start)
  claim result == width_of(text, @start_column) - width_of(text[..start], @start_column)
  claim result == span(text, @start_column, start, text.size)

  if start == 0 { return @width(text) }
  proof columns.cut_keeps_widths(text, @start_column, start)
  @width_between(text, start, text.size)
}

fn Line.width_between(self, text: [u8], start: Size, end: Size) -> Size {
  proved require @measures(text), start <= end <= text.size
  claim result == span(text, @start_column, start, end)

  var width = 0
  for at in start..end { width += @width_at(text, at) }

  width
}

// Drops the record of the bytes from `start` on, which take `width` columns. It sends nothing.
pub inline fn Line.drop_tail(edit self, text: [u8], start: Size, width: Size) {
  proved require @measures(text), @can_cut(text, start)
  proved require width == width_of(text, @start_column) - width_of(text[..start], @start_column)
  claim @measures(text[..start]) and @start_column == old @start_column

  proof columns.cut_keeps_widths(text, @start_column, start)
  @extra_width -= width - (text.size - start)
}

// The most output that clearing and then retyping can cause. No byte is wider than a tab.
pub fn Line.redraw_size(self, text: [u8], start: Size, cursor: Size) -> Int {
  proved require @measures(text), @can_cut(text, start), start <= cursor <= text.size
  claim result == redraw_room(text, @start_column, start, cursor)

  @clear_size(text, start, cursor) + ((text.size - start) + (text.size - cursor)) * tab_width
}

// How much output `clear_from_screen` causes.
pub fn Line.clear_size(self, text: [u8], start: Size, cursor: Size) -> Int {
  proved require @measures(text), @can_cut(text, start), start <= cursor <= text.size
  claim result == clearing(text, @start_column, start, cursor).size

  ahead = @width_between(text, cursor, text.size)
  behind = @width_from(text, start) - ahead
  2 * ahead + behind * rub_out_size
}

// Takes the bytes from `start` on off the screen, on both sides of the cursor, and drops them.
pub fn Line.clear_from_screen(
  edit self,
  text: [u8],
  start: Size,
  cursor: Size,
  edit output: Output,
) {
  proved require @measures(text), @can_cut(text, start), start <= cursor <= text.size
  proved require output.fits(clearing(text, @start_column, start, cursor).size)
  claim output.follows(old output, clearing(text, old @start_column, start, cursor))
  claim @measures(text[..start]) and @start_column == old @start_column

  ahead = @width_between(text, cursor, text.size)
  width = @width_from(text, start)
  output.blank_ahead(ahead)
  output.rub_out(width - ahead)
  @drop_tail(text, start, width)
}

// Echoes the bytes from `start` on as though they were being typed, and backs up to the cursor.
pub fn Line.retype(edit self, text: [u8], start: Size, cursor: Size, edit output: Output) {
  proved require start <= cursor <= text.size, text.size <= @capacity(), @measures(text[..start])
  proved require output.fits(echoes.retype_room(text.size, start, cursor))
  claim output.follows(old output, retyping(text, old @start_column, start, cursor))
  claim @measures(text) and @start_column == old @start_column

  var at = start
  while at < text.size {
    // The bytes before `at` have been measured and echoed.
    invariant start <= at <= text.size and @measures(text[..at])
    invariant output.follows(old output, clean_echo(text[..at], @start_column, start))

    // It never stops inside a character that it has begun, so none is drawn in pieces.
    invariant echoes.splits_nothing(text, start, at)

    end = at + if text[at] >= 0x80 and text.decode_char(at) is some((_, size)) { size } else { 1 }
    proof echoes.next_character_is_echoed(text, @start_column, start, at, end)
    proof echoes.clean_echo_is_short(text[..end], @start_column, start)
    @measure(text[..end - 1], at)
    @echo(text[..end], at, edit output)
    at = end
  }

  output.back_up(@width_between(text, cursor, text.size))
}

// Starts a new line just after `text`, which stays on the screen.
pub fn Line.start_after(edit self, text: [u8]) {
  proved require @measures(text)
  claim @measures([]) and @start_column == old @start_column + width_of(text, old @start_column)

  @start_at(advance(@start_column, @width(text)))
}

// Starts a new line at a column, such as 0 after an Enter or the end of a job's text.
pub fn Line.start_at(edit self, column: Size) {
  claim @measures([]) and @start_column == column

  (@start_column, @extra_width) = (column, 0)
}
