// The line that's being typed.

pub type Line { bytes: List<u8>, pub readonly size: Size = 0 } where size <= bytes.size

pub fn Line.new(capacity: Size) -> Line { Line { bytes: List.filled(capacity, u8(0)) } }

pub fn Line.text(self) -> [u8] { @bytes[..@size] }

pub fn Line.room(self) -> Size { @bytes.size - @size }

pub fn Line.add(edit self, byte: u8) {
  require @room() > 0

  @bytes[@size] = byte
  @size += 1
}

// Starts a new line.
pub fn Line.forget(edit self) { @size = 0 }
