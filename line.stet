// The line that's being typed, and its picture on the screen.

import ./output { Output, tab_width }

// The most output that adding one byte can cause.
pub const max_echo_size = tab_width

// Stands for a byte that can't be shown.
const placeholder: u8 = '?'

// `widths` has the columns that each byte took when it was echoed, so erasing never has to work
// them out again.
pub type Line { bytes: List<u8>, widths: List<u8>, pub readonly size: Size = 0 }
  where size <= bytes.size and widths.size == bytes.size

pub fn Line.new(capacity: Size) -> Line {
  Line { bytes: List.filled(capacity, u8(0)), widths: List.filled(capacity, u8(0)) }
}

pub fn Line.text(self) -> [u8] { @bytes[..@size] }

pub fn Line.room(self) -> Size { @bytes.size - @size }

// Adds a byte and echoes it.
pub fn Line.add(edit self, byte: u8, edit output: Output) {
  require @room() > 0

  at = @size
  @bytes[at] = byte
  @size += 1
  match byte {
    ' '..='~' => {
      output.draw(byte)
      @widths[at] = 1
    }
    '\t' => @widths[at] = output.draw_tab()
    0..=0x1f | 0x7f => {
      output.draw_control(byte)
      @widths[at] = 2
    }
    else => {
      output.draw(placeholder)
      @widths[at] = 1
    }
  }
}

// Starts a new line, and leaves the old one on the screen.
pub fn Line.forget(edit self) { @size = 0 }
