// The line that Up brings back. It's a copy, since a read or an interrupt takes it from the input.

pub type LastLine { bytes: List<u8>, size: Size = 0 } where size <= bytes.size

pub fn LastLine.new(capacity: Size) -> LastLine { LastLine { bytes: List.filled(capacity, u8(0)) } }

pub spec fn LastLine.capacity(self) -> Int { @bytes.size }

// This is empty until a line has been remembered.
pub fn LastLine.text(self) -> [u8] { @bytes[..@size] }

// Keeps a line in place of the one before, unless it's empty.
pub fn LastLine.remember(edit self, line: [u8]) {
  proved require line.size <= @bytes.size

  if line.is_empty() { return }
  @bytes[..line.size].copy_from(line)
  @size = line.size
}

pub fn LastLine.forget(edit self) { @size = 0 }
