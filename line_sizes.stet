// A first-in, first-out queue of the sizes of lines, in a ring of bits. A line takes a 0 for each
// of its bytes and then a 1, so two bits for each byte of the input are always enough.

// Every bit outside the queue is 0.
pub type LineSizes { words: List<u64>, head: Size = 0, tail: Size = 0 } where words.size > 0

// Makes room for `capacity` lines that have `capacity` bytes between them.
pub fn LineSizes.new(capacity: Size) -> LineSizes {
  LineSizes { words: List.filled(capacity / 32 + 1, u64(0)) }
}

// Returns the place that's `distance` bits after `place`.
fn LineSizes.after(self, place: Size, distance: Size) -> Size {
  at = place + distance
  if at < @words.size * 64 { at } else { at - @words.size * 64 }
}

pub fn LineSizes.push(edit self, size: Size) {
  end = @after(@tail, size)
  @words[end / 64] |= u64(1) << (end % 64)
  @tail = @after(end, 1)
}

// Removes the oldest size, of which there has to be one.
pub fn LineSizes.pop(edit self) -> Size {
  var size: Size = 0

  // The ring may start and end in the same word, which is then looked at twice.
  for _ in 0..=@words.size {
    rest = @words[@head / 64] >> (@head % 64)
    zeros = if rest == 0 { 64 - @head % 64 } else { rest.trailing_zeros() }
    size += zeros
    @head = @after(@head, zeros)
    if rest != 0 {
      @words[@head / 64] ^= u64(1) << (@head % 64)
      @head = @after(@head, 1)
      return size
    }
  }

  panic("the queue of line sizes is empty")
}
