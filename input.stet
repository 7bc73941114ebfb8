// All that a console has accepted and no job has read. It's kept in one piece, so a key is stored
// once, and stays where it is when its line is entered or the mode changes.

import ./keys { block_size, is_plain }
import ./line_sizes { LineSizes }
import ./specs/unread { Unread }

// How the mode limits what's typed, and how much of it a read waits for.
pub data Rules { max_typed: Size, kept_back: u8, enough: Size }

// Finished lines run from `head` to `start`. From there to `tail` is the half-typed line in cooked
// mode, and the raw bytes in raw mode. The fields that every key uses come first.
pub type Input {
  pub readonly tail: Size = 0,
  // Text fits while the tail is before `limit`, and nothing can be read while it's before
  // `ready_at`. Typing and erasing don't change them, and whatever else does calls `set_marks`.
  limit: Int = 0,
  ready_at: Int = 0,
  bytes: List<u8>,
  pub readonly start: Size = 0,
  head: Size = 0,
  capacity: Size,
  pub readonly rules: Rules,
  // How many finished lines there are. An empty one is an end of file.
  line_count: Size = 0,
  // What's left of the oldest line, and whether a read has taken any of it.
  first_size: Size = 0,
  later_sizes: LineSizes,
  is_first_started: Bool = false,
} where head <= start <= tail <= bytes.size and limit <= bytes.size
  // The spare bytes are never used to hold more than the capacity.
  claim @tail - @head <= @capacity <= @bytes.size and 0 < @capacity < 1 << 32

  // The sizes are those of the finished lines, and there's a place for that of what's being typed.
  claim @later_sizes.queue.size == max(@line_count - 1, 0)
  claim @first_size + @later_sizes.queue.sum() == @start - @head
  claim if @line_count == 0 { @start == @head and @first_size == 0 }
  claim if @is_first_started { @first_size > 0 }
  claim @line_count - Int(@is_first_started) + Int(@tail > @start) <= @capacity
  claim @later_sizes.bit_count() > 2 * @capacity

  // `allowed` can't overflow.
  claim @limit >= -0xff

  // The marks never go stale.
  claim every pub method {
    if (old self).has_fresh_marks() { @has_fresh_marks() }
  }
  claim every pub method except [set_rules] { @rules == old @rules }

pub spec fn Input.unread(self) -> Unread {
  Unread {
    capacity: @capacity,
    finished: @bytes[@head..@start],
    line_sizes: if @line_count == 0 { [] } else { [Int(@first_size)] + @later_sizes.queue },
    is_first_started: @is_first_started,
    typed: @bytes[@start..@tail],
  }
}

// Whether `limit` and `ready_at` agree with the rules and with what's unread.
pub spec fn Input.has_fresh_marks(self) -> Bool {
  end = @tail + @unread().room() - @rules.kept_back
  @limit == min(min(@start + @rules.max_typed, end), @bytes.size)
    and @ready_at == if @line_count > 0 { 0 } else { @start + min(@rules.enough, @capacity) }
}

pub fn Input.new(capacity: Size, rules: Rules) -> Input {
  proved require 0 < capacity < 1 << 32
  claim result.unread() == Unread { capacity }
    and result.rules == rules
    and result.has_fresh_marks()

  // The spare eighth has to be read before the bytes are moved down again, so moving stays cheap
  // even if the input is always full.
  bytes = List.filled(capacity + capacity / 8, u8(0))
  var input = Input { bytes, capacity, rules, later_sizes: LineSizes.new(capacity) }
  input.set_marks()
  input
}

pub fn Input.set_rules(edit self, rules: Rules) {
  @rules = rules
  @set_marks()
}

inline fn Input.set_marks(edit self) {
  @limit = min(min(@start + @rules.max_typed, @end() - @rules.kept_back), @bytes.size)
  @ready_at = if @has_line() { 0 } else { @start + min(@rules.enough, @capacity) }
}

// The half-typed line, or the raw bytes.
pub fn Input.typed(self) -> [u8] { @bytes[@start..@tail] }

pub inline fn Input.typed_size(self) -> Size { @tail - @start }

// How far the tail may go. Ends of file hold no bytes, but enough of them fill the input too.
inline fn Input.end(self) -> Int {
  if @line_count - Int(@is_first_started) == @capacity { @tail } else { @head + @capacity }
}

pub fn Input.room(self) -> Int {
  claim result == @unread().room()

  @end() - @tail
}

// Whether there's a line, or else enough raw bytes or as many as the input can hold.
pub inline fn Input.is_ready(self) -> Bool { @tail >= @ready_at }

fn Input.move_down(edit self) {
  claim @unread() == old @unread() and @head == 0 and @has_fresh_marks()

  @bytes.copy_items(@head, 0, @tail - @head)
  (@head, @start, @tail) = (0, @start - @head, @tail - @head)
  @set_marks()
}

pub fn Input.push(edit self, byte: u8) {
  proved require @unread().room() > 0
  claim @unread() == (old @unread()).after_typing([byte])

  if @tail == @bytes.size { @move_down() }
  @bytes[@tail] = byte
  @tail += 1
}

// How many bytes of text the rules allow, and fit without moving any.
pub inline fn Input.allowed(self) -> Int { @limit - @tail }

pub inline fn Input.allows_one(self) -> Bool { @tail < @limit }

pub inline fn Input.push_allowed(edit self, byte: u8) {
  require @allows_one()
  proved require @unread().room() > 0
  claim @unread() == (old @unread()).after_typing([byte])

  // Stores that miss the cache wait for one another, and prefetches don't.
  @bytes.prefetch(@tail)
  @bytes[@tail] = byte
  @tail += 1
}

// Adds the first `count` bytes of a block. Copying all of it needs no branch on the count.
pub inline fn Input.push_block(edit self, block: [u8], count: Size) {
  require count <= block.size, block.size == block_size, block_size <= @allowed()
  proved require @unread().room() >= count
  claim @unread() == (old @unread()).after_typing(block[..count])

  @bytes[@tail..@tail + block_size].copy_from(block)
  @tail += count
}

// Removes the last byte that was typed, if there is one and it's plain.
pub inline fn Input.pop_plain(edit self) -> Bool {
  spec typed = (old @unread()).typed
  claim result == (typed.size > 0 and typed[typed.size - 1] is ' '..='~')
  claim if result {
    @unread() == (old @unread()).with_typed(typed[..typed.size - 1])
  } else {
    identical(self, old self)
  }

  if @tail == @start or not is_plain(@bytes[@tail - 1]) { return false }
  @tail -= 1
  true
}

pub fn Input.extend(edit self, run: [u8]) {
  proved require @unread().room() >= run.size
  claim @unread() == (old @unread()).after_typing(run)

  if run.size > @bytes.size - @tail { @move_down() }
  @bytes[@tail..@tail + run.size].copy_from(run)
  @tail += run.size
}

// Keeps only the first `size` bytes of the half-typed line.
pub fn Input.truncate(edit self, size: Size) {
  require size <= @typed_size()
  claim @unread() == (old @unread()).with_typed((old @unread()).typed[..size])

  @tail = @start + size
}

// Puts some bytes in the half-typed line, after the first `at`.
pub fn Input.insert(edit self, at: Size, run: [u8]) {
  proved require @unread().room() >= run.size, at <= @unread().typed.size

  spec typed = (old @unread()).typed
  claim @unread() == (old @unread()).with_typed(typed[..at] + run + typed[at..])

  @extend(run)
  @bytes[@start + at..@tail].rotate_right(run.size)
}

// Takes some bytes out of the half-typed line.
pub fn Input.remove(edit self, from: Size, to: Size) {
  proved require from <= to <= @unread().typed.size

  spec typed = (old @unread()).typed
  claim @unread() == (old @unread()).with_typed(typed[..from] + typed[to..])

  @bytes.copy_items(@start + to, @start + from, @typed_size() - to)
  @tail -= to - from
}

// Makes what's been typed into a line. It was only typed while `room` had a place for its size.
pub fn Input.finish_line(edit self) {
  proved require @unread().typed.size > 0 or @unread().room() > 0
  claim @unread() == (old @unread()).after_finishing()

  if @line_count == 0 { @first_size = @typed_size() } else { @later_sizes.push(@typed_size()) }
  @line_count += 1
  @start = @tail
  @set_marks()
}

pub fn Input.has_line(self) -> Bool { @line_count > 0 }

// Moves as much of the oldest line as fits, and returns how much that was. 0 is an end of file.
pub fn Input.read_line(edit self, edit into: [u8]) -> Size {
  require @has_line(), into.size > 0
  claim result == (old @unread()).read_size(into.size)
  claim into == (old @unread()).finished[..result] + (old into)[result..]
  claim @unread() == (old @unread()).after_reading(into.size)

  count = min(@first_size, into.size)
  (@head, @start, @tail) = @copy_oldest(edit into[..count])
  @first_size -= count
  @is_first_started = @first_size > 0
  if @first_size == 0 {
    @line_count -= 1
    if @line_count > 0 { @first_size = @later_sizes.pop() }
  }

  @set_marks()
  count
}

// Moves as many raw bytes as fit, and returns how many that was.
pub fn Input.read_raw(edit self, edit into: [u8]) -> Size {
  require not @has_line()
  claim result == (old @unread()).read_size(into.size)
  claim into == (old @unread()).typed[..result] + (old into)[result..]
  claim @unread() == (old @unread()).after_reading(into.size)

  count = min(@typed_size(), into.size)
  (@head, @start, @tail) = @copy_oldest(edit into[..count])
  @set_marks()
  count
}

// Fills all of `into` with the oldest bytes, and returns `head`, `start` and `tail` without them.
inline fn Input.copy_oldest(self, edit into: [u8]) -> (Size, Size, Size) {
  end = @head + into.size
  into.copy_from(@bytes[@head..end])

  // An empty input starts over, so one that's read promptly stays in a few cache lines.
  if end == @tail { (0, 0, 0) } else { (end, max(@start, end), @tail) }
}

pub fn Input.clear(edit self) {
  claim @unread() == Unread { capacity: (old @unread()).capacity }

  if @line_count > 1 { @later_sizes.clear(@line_count - 1) }
  (@head, @start, @tail) = (0, 0, 0)
  (@line_count, @first_size, @is_first_started) = (0, 0, false)
  @set_marks()
}
