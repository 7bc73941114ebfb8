// How the line that's being typed looks on the screen. Its bytes are in the input, and are passed
// to these methods as `text`. Printable ASCII takes a column for each byte, so typing or erasing it
// changes nothing here.

import unicode
import ./keys { Extent, is_plain }
import ./output { Output, rub_out_size, tab_width }

// The most output that adding one byte can cause. That's when it completes a character of four
// bytes, which replaces three placeholders.
pub const max_echo_size = 3 * rub_out_size + 4

// Stands for a byte that isn't part of a whole character, or for a character that can't be shown.
const placeholder: u8 = '?'

pub type Line {
  // The columns that each character took when it was echoed, so erasing never has to work them out
  // again. That's stored at its first byte, and its other bytes and its accents have 0. The entries
  // for printable ASCII aren't used.
  widths: List<u8>,
  start_column: Size = 0,
  // The line's width, less its size in bytes.
  extra_width: Int = 0,
}

pub fn Line.new(capacity: Size) -> Line { Line { widths: List.filled(capacity, u8(0)) } }

pub fn Line.capacity(self) -> Size { @widths.size }

inline fn Line.set_width(edit self, at: Size, width: u8) {
  @widths[at] = width
  @extra_width += Int(width) - 1
}

fn Line.width_at(self, text: [u8], at: Size) -> u8 {
  if is_plain(text[at]) { 1 } else { @widths[at] }
}

// Echoes the last byte of `text`, which has just been typed.
pub fn Line.echo(edit self, text: [u8], edit output: Output) {
  require text.size > 0

  at = text.size - 1
  byte = text[at]
  match byte {
    ' '..='~' => output.push(byte)
    '\t' => output.push_spaces(@add_tab(at))
    0..=0x1f | 0x7f => {
      output.push_control(byte)
      @set_width(at, 2)
    }
    else => @echo_high_byte(text, edit output)
  }
}

// Does that for a byte that isn't ASCII.
pub fn Line.echo_high_byte(edit self, text: [u8], edit output: Output) {
  require text.size > 0

  @widths[text.size - 1] = 1
  if last_character(text) is some((c, size)) {
    @replace_placeholders(text, c, size, edit output)
  } else {
    output.push(placeholder)
  }
}

// Records a tab that's typed after `at` bytes, and returns how many spaces reach the next tab stop.
// Sending the tab itself would leave the screen to choose its width, and then erasing it could back
// up by the wrong amount.
pub inline fn Line.add_tab(edit self, at: Size) -> u8 {
  column: Size = @start_column + at + @extra_width
  width = u8(tab_width - column % tab_width)
  @set_width(at, width)
  width
}

// Returns the character of several bytes that `text` ends with, and its size.
inline fn last_character(text: [u8]) -> (Char, Size)? {
  for size in 1..=min(4, text.size) {
    // A character's first byte starts with a 1 for each of its bytes, and the others with just one.
    first = text[text.size - size]
    if first is 0x80..=0xbf { continue }
    if size == 1 or (~first).leading_zeros() != size { break }
    return text.decode_char(text.size - size)
  }

  none
}

// Draws the character that the last byte completed. Its earlier bytes were each shown as they came,
// so that the picture depends only on the line's bytes, and never on the edits that led to them.
fn Line.replace_placeholders(edit self, text: [u8], c: Char, size: Size, edit output: Output) {
  require 2 <= size <= text.size

  start = text.size - size
  width = unicode.char_width(c)
  output.rub_out(size - 1)
  for at in start + 1..text.size { @set_width(at, 0) }

  // An accent that starts the line would land on the prompt, where it could never be rubbed out.
  if c.is_unsafe_to_print() or (width == 0 and start == 0) {
    output.push(placeholder)
  } else {
    output.extend(text[start..])
    @set_width(start, u8(width))
  }
}

// Returns where the last character, the last word or the whole line starts.
pub fn Line.start_of(self, text: [u8], extent: Extent) -> Size {
  match extent {
    :character => if text.is_empty() { 0 } else { @character_before(text, text.size) }
    :word => @run_before(text, @run_before(text, text.size, is_blank: true), is_blank: false)
    :line => 0
  }
}

fn Line.character_before(self, text: [u8], end: Size) -> Size {
  require 0 < end <= text.size
  claim result < end

  var start = end - 1
  while @width_at(text, start) == 0 { start -= 1 }
  start
}

// Returns the start of the run of blanks, or of other characters, that stops at `end`.
fn Line.run_before(self, text: [u8], end: Size, is_blank: Bool) -> Size {
  require end <= text.size

  var start = end
  while start > 0 {
    previous = @character_before(text, start)
    if (text[previous] is ' ' | '\t') != is_blank { break }
    start = previous
  }

  start
}

// How many columns the whole line takes, if it has `size` bytes.
fn Line.width(self, size: Size) -> Size { size + @extra_width }

// How many columns the line takes from `start` on.
pub fn Line.width_from(self, text: [u8], start: Size) -> Size {
  if start == 0 { return @width(text.size) }
  var width = 0
  for at in start..text.size { width += @width_at(text, at) }
  width
}

// Rubs out the last `size` bytes, which take `width` columns.
pub fn Line.erase(edit self, size: Size, width: Size, edit output: Output) {
  output.rub_out(width)
  @extra_width -= width - size
}

// The most output that moving the line past a job's text can cause. No byte is wider than a tab.
pub fn Line.redraw_size(self, size: Size) -> Int { @width(size) * rub_out_size + size * tab_width }

// Puts a job's message where the line is, and types the line again after it.
pub fn Line.redraw_after(edit self, text: [u8], message: Str, edit output: Output) {
  if not text.is_empty() { @erase(text.size, @width(text.size), edit output) }
  @start_column = output.write(message, @start_column)
  for end in 1..=text.size { @echo(text[..end], edit output) }
}

// Starts a new line, and leaves the old one of `size` bytes on the screen before it.
pub fn Line.forget(edit self, size: Size) {
  @start_column += @width(size)
  @extra_width = 0
}

// Starts a new line, at the start of a row.
pub fn Line.restart(edit self) { (@start_column, @extra_width) = (0, 0) }
