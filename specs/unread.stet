// What the input means, with no buffer, marks or bits. Only claims use this.

pub spec data Unread {
  capacity: Int,
  // The bytes of the finished lines, and how many are left of each. A size of 0 is an end of file.
  finished: List<u8> = [],
  line_sizes: List<Int> = [],
  is_first_started: Bool = false,
  // The half-typed line, or the raw bytes.
  typed: List<u8> = [],
}

pub spec fn Unread.bytes(self) -> [u8] { @finished + @typed }

// How many more bytes fit. Ends of file hold no bytes, but enough of them fill the input too.
pub spec fn Unread.room(self) -> Int {
  whole_lines = @line_sizes.size - Int(@is_first_started)
  if whole_lines >= @capacity { 0 } else { @capacity - @finished.size - @typed.size }
}

pub spec fn Unread.with_typed(self, typed: [u8]) -> Unread { Unread { ..self, typed } }

pub spec fn Unread.after_typing(self, keys: [u8]) -> Unread { @with_typed(@typed + keys) }

pub spec fn Unread.after_finishing(self) -> Unread {
  Unread {
    ..self,
    finished: @finished + @typed,
    line_sizes: @line_sizes + [@typed.size],
    typed: [],
  }
}

// How many bytes a read gets, if its buffer has `size`. It never goes past the end of a line.
pub spec fn Unread.read_size(self, size: Int) -> Int {
  min(size, if @line_sizes.size > 0 { @line_sizes[0] } else { @typed.size })
}

pub spec fn Unread.after_reading(self, size: Int) -> Unread {
  count = @read_size(size)
  if @line_sizes.size == 0 { return @with_typed(without_first(@typed, count)) }
  left = @line_sizes[0] - count
  line_sizes = if left > 0 { [left] + @line_sizes[1..] } else { @line_sizes[1..] }
  Unread {
    ..self,
    finished: without_first(@finished, count),
    line_sizes,
    is_first_started: left > 0,
  }
}

spec fn without_first(bytes: [u8], count: Int) -> [u8] {
  if 0 <= count <= bytes.size { bytes[count..] } else { [] }
}
