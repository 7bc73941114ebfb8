// The input that a console has accepted, and that no job has read yet.

import ./ring { Ring }

pub type Input {
  bytes: Ring<u8>,
  // The size of each finished line that no read has started on. An empty one is an end of file.
  line_sizes: Ring<u32>,
  // What's left of the line that the last read stopped in.
  rest_of_line: Size = 0,
  // How many raw bytes follow the last line.
  pub readonly raw_size: Size = 0,
}

pub fn Input.new(capacity: Size) -> Input {
  require capacity > 0

  Input { bytes: Ring<u8>.new(capacity, 0), line_sizes: Ring<u32>.new(capacity, 0) }
}

// How many more bytes fit. Ends of file hold no bytes, but enough of them fill the queue too.
pub fn Input.room(self) -> Size {
  if @line_sizes.room() == 0 { 0 } else { @bytes.room() }
}

pub fn Input.add_line(edit self, text: [u8], has_newline: Bool) {
  require @raw_size == 0

  size = text.size + Int(has_newline)
  @bytes.extend(text)
  if has_newline { @bytes.push('\n') }
  @line_sizes.push(u32(size))
}

pub fn Input.add_raw(edit self, bytes: [u8]) {
  @bytes.extend(bytes)
  @raw_size += bytes.size
}

// Makes the raw bytes into a line, if there are any. They were only added while `room` had a place
// for its size.
pub fn Input.finish_raw(edit self) {
  if @raw_size > 0 { @line_sizes.push(u32(@raw_size)) }
  @raw_size = 0
}

pub fn Input.has_line(self) -> Bool { @rest_of_line > 0 or @line_sizes.size > 0 }

// Moves as much of the oldest line as fits, and returns how much that was. 0 is an end of file.
pub fn Input.read_line(edit self, edit into: [u8]) -> Size {
  require @has_line(), into.size > 0

  if @rest_of_line == 0 { @rest_of_line = @line_sizes.pop() }
  count = min(@rest_of_line, into.size)
  @bytes.pop_into(edit into[..count])
  @rest_of_line -= count
  count
}

// Moves as many raw bytes as fit, and returns how many that was.
pub fn Input.read_raw(edit self, edit into: [u8]) -> Size {
  require not @has_line()

  count = min(@raw_size, into.size)
  @bytes.pop_into(edit into[..count])
  @raw_size -= count
  count
}

pub fn Input.clear(edit self) {
  @bytes.clear()
  @line_sizes.clear()
  @rest_of_line = 0
  @raw_size = 0
}
