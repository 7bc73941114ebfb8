// A first-in, first-out queue of the sizes of lines, in a ring of bits. A line takes a 0 for each
// of its bytes and then a 1, so two bits for each byte of the input are always enough.

pub type LineSizes {
  words: List<u64>,
  head: Size = 0,
  tail: Size = 0,
  // The sizes that the bits stand for, oldest first.
  pub readonly queue: ProofOnly<List<Int>> = proof_only([]),
} where words.size > 0
  claim @head < @words.size * 64 and @tail < @words.size * 64 and @words.size * 64 <= 1 << 34
  claim every size in @queue { size >= 0 }
  claim distance_to(@head, @tail, @words.size * 64) == @queue.sum() + @queue.size
  // Every bit outside the queue is 0.
  claim every place in 0..@words.size * 64 {
    is_set(@words, place) == ends_line(@queue, distance_to(@head, place, @words.size * 64))
  }

pub spec fn LineSizes.bit_count(self) -> Int { @words.size * 64 }

// How many bits it is from `head` round to `place`.
spec fn distance_to(head: Int, place: Int, bit_count: Int) -> Int {
  if place >= head { place - head } else { place + bit_count - head }
}

spec fn is_set(words: [u64], place: Int) -> Bool {
  0 <= place < words.size * 64 and has_bit(words[place / 64], place % 64)
}

// Whether the bit that's `at` places from the start of the queue is a 1.
spec fn ends_line(queue: [Int], at: Int) -> Bool {
  decreases queue.size
  claim if result and (every size in queue { size >= 0 }) { at < queue.sum() + queue.size }

  queue.size > 0
    and (at == queue[0] or (at > queue[0] and ends_line(queue[1..], at - queue[0] - 1)))
}

// Makes room for `capacity` lines that have `capacity` bytes between them.
pub fn LineSizes.new(capacity: Size) -> LineSizes {
  proved require capacity < 1 << 32
  claim result.queue.size == 0 and result.bit_count() > 2 * capacity

  LineSizes { words: List.filled(capacity / 32 + 1, u64(0)) }
}

// Returns the place that's `distance` bits after `place`.
fn after(words: [u64], place: Size, distance: Size) -> Size {
  proved require place + distance < 2 * words.size * 64

  at = place + distance
  if at < words.size * 64 { at } else { at - words.size * 64 }
}

pub fn LineSizes.push(edit self, size: Size) {
  // The ring never wraps round over a size that's unread.
  proved require @queue.sum() + @queue.size + size + 1 < @bit_count()
  claim @queue == old @queue + [size] and @bit_count() == old @bit_count()

  end = after(@words, @tail, size)
  proof pushed_line_ends(@queue, size)
  set_bit(edit @words, end)
  @tail = after(@words, end, 1)
  @queue = proof_only(@queue + [size])
}

inline fn set_bit(edit words: [u64], place: Size) {
  proved require place < words.size * 64
  claim every at in 0..words.size * 64 {
    is_set(words, at) == (at == place or is_set(old words, at))
  }

  words[place / 64] |= u64(1) << (place % 64)
}

inline fn flip_bit(edit words: [u64], place: Size) {
  proved require place < words.size * 64
  claim every at in 0..words.size * 64 {
    is_set(words, at) == ((at == place) != is_set(old words, at))
  }

  words[place / 64] ^= u64(1) << (place % 64)
}

// Counts the 0s from `place` to the next 1 or the end of its word, and says if there was a 1.
inline fn zeros_at(words: [u64], place: Size) -> (Size, Bool) {
  proved require place < words.size * 64
  claim every at in place..place + result.0 { not is_set(words, at) }
  claim if result.1 { is_set(words, place + result.0) } else { result.0 == 64 - place % 64 }

  rest = words[place / 64] >> (place % 64)
  proof lowest_bit_from(words[place / 64], place % 64)
  (if rest == 0 { 64 - place % 64 } else { rest.trailing_zeros() }, rest != 0)
}

// Removes the oldest size, of which there has to be one.
pub fn LineSizes.pop(edit self) -> Size {
  proved require @queue.size > 0
  claim result == (old @queue)[0] and @queue == (old @queue)[1..]
  claim @bit_count() == old @bit_count()
  claim never panics

  var size: Size = 0, place = @head

  // The ring may start and end in the same word, which is then looked at twice.
  for _pass in 0..=@words.size {
    invariant size <= @queue[0] and place < @words.size * 64
    invariant size == distance_to(@head, place, @words.size * 64)
    invariant size + @head % 64 == 64 * _pass + place % 64

    (zeros, has_one) = zeros_at(@words, place)
    prove @queue[0] <= @queue.sum()
    prove ends_line(@queue, @queue[0])
    prove place + @queue[0] - size >= @words.size * 64 or is_set(@words, place + @queue[0] - size)
    size += zeros
    place = after(@words, place, zeros)
    if has_one {
      prove size == @queue[0]
      proof popped_line_ends(@queue)
      flip_bit(edit @words, place)
      @head = after(@words, place, 1)
      @queue = proof_only(@queue[1..])
      return size
    }
  }

  panic("the queue of line sizes is empty")
}

// Removes all the sizes, of which there are `count`.
pub fn LineSizes.clear(edit self, count: Size) {
  proved require count == @queue.size
  claim @queue.size == 0 and @bit_count() == old @bit_count()

  for _ in 0..count { _ = @pop() }
}

// Shifting a word and counting its trailing zeros finds the next 1.
proof fn lowest_bit_from(word: u64, bit: Int) {
  require 0 <= bit < 64

  spec rest = word >> bit
  claim every k in 0..64 {
    if bit <= k and k < bit + rest.trailing_zeros() { not has_bit(word, k) }
  }

  claim if rest == 0 {
    rest.trailing_zeros() == 64
  } else {
    bit + rest.trailing_zeros() < 64 and has_bit(word, bit + rest.trailing_zeros())
  }
}

// A new size adds one 1, after all the others.
proof fn pushed_line_ends(queue: [Int], size: Int) {
  require size >= 0, every other in queue { other >= 0 }
  claim every at in 0..1 << 34 {
    ends_line(queue + [size], at) == (ends_line(queue, at) or at == queue.sum() + queue.size + size)
  } by {
    pushed_line_ends_at(queue, size, at)
  }
}

proof fn pushed_line_ends_at(queue: [Int], size: Int, at: Int) {
  require size >= 0, every other in queue { other >= 0 }
  decreases queue.size
  claim ends_line(queue + [size], at)
    == (ends_line(queue, at) or at == queue.sum() + queue.size + size)

  if queue.size > 0 { pushed_line_ends_at(queue[1..], size, at - queue[0] - 1) }
}

// Removing the oldest size leaves the later bits as they were.
proof fn popped_line_ends(queue: [Int]) {
  require queue.size > 0, every other in queue { other >= 0 }
  claim every at in 0..1 << 34 {
    ends_line(queue[1..], at) == ends_line(queue, at + queue[0] + 1)
  }

  claim queue[1..].sum() == queue.sum() - queue[0]
}
