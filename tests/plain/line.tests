// The line that's being typed, and its picture on the screen.

import unicode
import ./keys { Extent }
import ./output { Output, rub_out_size, tab_width }

// The most output that adding one byte can cause. That's when it completes a character of four
// bytes, whose first three were shown as strays.
pub const max_echo_size = 3 * rub_out_size + 4

// Stands for a byte that isn't part of a whole character, or for a character that can't be shown.
const placeholder: u8 = '?'

// `widths` has the columns that each character took when it was echoed, so erasing never has to
// work them out again. That's stored at its first byte. Its other bytes and its accents have 0.
pub type Line {
  bytes: List<u8>,
  widths: List<u8>,
  pub readonly size: Size = 0,
  pub readonly cursor: Size = 0,
  // The start of a character, which goes in at the cursor once it's whole or given up.
  pub arriving: List<u8> = [],
} where size <= bytes.size and widths.size == bytes.size

pub fn Line.new(capacity: Size) -> Line {
  Line { bytes: List.filled(capacity, u8(0)), widths: List.filled(capacity, u8(0)) }
}

pub fn Line.text(self) -> [u8] { @bytes[..@size] }

pub fn Line.room(self) -> Size { @bytes.size - @size - @arriving.size }

// Adds a byte and echoes it.
fn Line.add(edit self, byte: u8, edit output: Output) {
  require @room() > 0

  at = @size
  @bytes[at] = byte
  @size += 1
  @cursor = @size
  match byte {
    ' '..='~' => {
      output.draw(byte)
      @widths[at] = 1
    }
    '\t' => @widths[at] = output.draw_tab()
    0..=0x1f | 0x7f => {
      output.draw_control(byte)
      @widths[at] = 2
    }
    else => {
      if @last_character() is some((c, size)) {
        output.rub_out(size - 1)
        @draw_character(c, size, edit output)
      } else {
        output.draw(placeholder)
        @widths[at] = 1
      }
    }
  }
}

// Returns the character of several bytes that the line ends with, and its size.
fn Line.last_character(self) -> (Char, Size)? {
  for size in 2..=min(4, @size) {
    if @text().decode_char(@size - size) is some((c, found)) and found == size { return (c, size) }
  }

  none
}

// Draws the character that the line ends with.
fn Line.draw_character(edit self, c: Char, size: Size, edit output: Output) {
  require 2 <= size <= @size

  start = @size - size
  width = unicode.char_width(c)
  @widths[start..@size].fill(0)

  // An accent that starts the line would land on the prompt, where it could never be rubbed out.
  if c.is_unsafe_to_print() or (width == 0 and start == 0) {
    output.draw(placeholder)
    @widths[start] = 1
  } else {
    output.draw_run(@bytes[start..@size], width)
    @widths[start] = u8(width)
  }
}

// Where the cursor is shown, which is at the end of any character that it's inside.
pub fn Line.place(self) -> Size { @boundary_from(@cursor) }

fn Line.boundary_from(self, at: Size) -> Size {
  at + (@widths[at..@size].find_where(width => width > 0) else @size - at)
}

// Returns where the character, the word or the whole line that's before the cursor starts.
pub fn Line.start_of(self, extent: Extent) -> Size {
  match extent {
    :character => if @cursor == 0 { 0 } else { @character_before(@place()) }
    :word => @run_before(@run_before(@place(), is_blank: true), is_blank: false)
    :line => 0
  }
}

// Returns where the one that's after the cursor ends.
pub fn Line.end_of(self, extent: Extent) -> Size {
  match extent {
    :character => @boundary_from(min(@place() + 1, @size))
    :word => @run_after(@run_after(@place(), is_blank: true), is_blank: false)
    :line => @size
  }
}

fn Line.run_after(self, start: Size, is_blank: Bool) -> Size {
  for at in start..@size {
    if @widths[at] > 0 and (@bytes[at] is ' ' | '\t') != is_blank { return at }
  }

  @size
}

// The most output that a move can cause.
pub fn Line.move_size(self, to: Size) -> Int {
  if to < @place() { @width_from(to) - @width_from(@place()) } else { (to - @place()) * tab_width }
}

pub fn Line.move(edit self, to: Size, edit output: Output) {
  var at = @place()
  if to < at { output.back_up(@move_size(to)) }
  while at < to {
    (c, size) = @text().decode_char(at) else ('?', 1)
    if c == '\t' {
      _ = output.draw_tab()
    } else if Int(c) < 0x20 or Int(c) == 0x7f {
      output.draw_control(@bytes[at])
    } else if c == '?' or c.is_unsafe_to_print() or (at == 0 and unicode.char_width(c) == 0) {
      output.draw(placeholder)
    } else {
      output.draw_run(@bytes[at..at + size], @widths[at])
    }

    at += size
  }

  @cursor = to
}

fn Line.character_before(self, end: Size) -> Size {
  require 0 < end <= @size

  var start = end - 1
  while @widths[start] == 0 { start -= 1 }
  start
}

// Returns the start of the run of blanks, or of other characters, that stops at `end`.
fn Line.run_before(self, end: Size, is_blank: Bool) -> Size {
  require end <= @size

  var start = end
  while start > 0 {
    previous = @character_before(start)
    if (@bytes[previous] is ' ' | '\t') != is_blank { break }
    start = previous
  }

  start
}

// How many columns the line takes from `start` on.
pub fn Line.width_from(self, start: Size) -> Size {
  require start <= @size

  var width = 0
  for columns in @widths[start..@size] { width += columns }
  width
}

// Removes everything from `start` on, and takes it off the screen.
fn Line.erase_from(edit self, start: Size, edit output: Output) {
  require start <= @size

  ahead = @width_from(@cursor)
  for _ in 0..ahead { output.draw(' ') }
  output.back_up(ahead)
  output.rub_out(@width_from(start) - ahead)
  (@size, @cursor) = (start, start)
}

// The most output that redrawing the line from `start` can cause. No byte is wider than a tab.
pub fn Line.redraw_size(self, start: Size, cursor: Size) -> Int {
  @width_from(start) * rub_out_size - @width_from(cursor) + (2 * @size - start - cursor) * tab_width
}

// Adds two runs of bytes, and leaves the cursor between them.
fn Line.add_around(edit self, before: [u8], after: [u8], edit output: Output) {
  all = before + after
  var at = 0
  while at < all.size {
    (c, size) = all.decode_char(at) else ('?', 1)
    if size == 1 {
      @add(all[at], edit output)
    } else {
      @bytes[@size..@size + size].copy_from(all[at..at + size])
      @size += size
      @draw_character(c, size, edit output)
    }

    at += size
  }

  @cursor = @size - after.size
  output.back_up(@width_from(@cursor))
}

// Where the character that the cursor is before, or inside, starts.
pub fn Line.first_to_redraw(self) -> Size {
  if @cursor == @size { @size } else { @character_before(@cursor + 1) }
}

pub fn Line.insert(edit self, byte: u8, edit output: Output) {
  start = @first_to_redraw()
  (before, after) = (@bytes[start..@cursor] + [byte], copy @bytes[@cursor..@size])
  @erase_from(start, edit output)
  @add_around(before, after, edit output)
}

// Puts the bytes that have arrived in the line, and draws them and the rest over what's there.
pub fn Line.settle(edit self, edit output: Output) {
  after = copy @bytes[@cursor..@size]
  @size = @cursor
  @add_around(replace(edit @arriving, []), after, edit output)
}

// Does that for strays, but leaves the caller to draw the rest.
pub fn Line.settle_strays(edit self, edit output: Output) {
  if @arriving.is_empty() { return }
  var unsent = copy output
  for _ in @arriving { output.draw(placeholder) }
  @settle(edit unsent)
}

pub fn Line.remove(edit self, start: Size, end: Size, edit output: Output) {
  after = copy @bytes[end..@size]
  @erase_from(start, edit output)
  @add_around([], after, edit output)
}

// The most output that `replace_with` can cause.
pub fn Line.replace_size(self, text: [u8]) -> Int {
  @width_from(0) * rub_out_size - @width_from(@cursor) + text.size * tab_width
}

pub fn Line.replace_with(edit self, text: [u8], edit output: Output) {
  @erase_from(0, edit output)
  @add_around(text, [], edit output)
}

// Puts a job's text where the line is, and types the line again after it.
pub fn Line.redraw_after(edit self, text: Str, edit output: Output) {
  (before, after) = (copy @bytes[..@cursor], copy @bytes[@cursor..@size])
  @erase_from(0, edit output)
  output.write(text)
  @add_around(before, after, edit output)
}

// Starts a new line, and leaves the old one on the screen.
pub fn Line.forget(edit self, edit output: Output) {
  @move(@size, edit output)
  (@size, @cursor) = (0, 0)
}
