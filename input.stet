// All that a console has accepted and no job has read. It's kept in one piece, so a key is stored
// once, and stays where it is when its line is entered or the mode changes.

import ./keys { block_size, is_plain }
import ./line_sizes { LineSizes }

// How the mode limits what's typed, and how much of it a read waits for.
pub data Rules { max_typed: Size, kept_back: u8, enough: Size }

// Finished lines run from `head` to `start`. From there to `tail` is the half-typed line in cooked
// mode, and the raw bytes in raw mode. The fields that every key uses come first.
pub type Input {
  pub readonly tail: Size = 0,
  // Text fits while the tail is before `limit`, and nothing can be read while it's before
  // `ready_at`. Typing and erasing don't change them, and whatever else does calls `set_marks`.
  limit: Int = 0,
  ready_at: Int = 0,
  bytes: List<u8>,
  pub readonly start: Size = 0,
  head: Size = 0,
  capacity: Size,
  rules: Rules,
  // How many finished lines there are. An empty one is an end of file.
  line_count: Size = 0,
  // What's left of the oldest line, and whether a read has taken any of it.
  first_size: Size = 0,
  later_sizes: LineSizes,
  is_first_started: Bool = false,
} where head <= start <= tail <= bytes.size and limit <= bytes.size

pub fn Input.new(capacity: Size, rules: Rules) -> Input {
  // The spare eighth has to be read before the bytes are moved down again, so moving stays cheap
  // even if the input is always full.
  bytes = List.filled(capacity + capacity / 8, u8(0))
  var input = Input { bytes, capacity, rules, later_sizes: LineSizes.new(capacity) }
  input.set_marks()
  input
}

pub fn Input.set_rules(edit self, rules: Rules) {
  @rules = rules
  @set_marks()
}

inline fn Input.set_marks(edit self) {
  @limit = min(min(@start + @rules.max_typed, @end() - @rules.kept_back), @bytes.size)
  @ready_at = if @has_line() { 0 } else { @start + min(@rules.enough, @capacity) }
}

pub spec fn Input.unread(self) -> [u8] { @bytes[@head..@tail] }

pub spec fn Input.finished(self) -> [u8] { @bytes[@head..@start] }

// The half-typed line, or the raw bytes.
pub fn Input.typed(self) -> [u8] { @bytes[@start..@tail] }

pub inline fn Input.typed_size(self) -> Size { @tail - @start }

// How far the tail may go. Ends of file hold no bytes, but enough of them fill the input too.
inline fn Input.end(self) -> Int {
  if @line_count - Int(@is_first_started) == @capacity { @tail } else { @head + @capacity }
}

pub fn Input.room(self) -> Int { @end() - @tail }

// Whether there's a line, or else enough raw bytes or as many as the input can hold.
pub inline fn Input.is_ready(self) -> Bool { @tail >= @ready_at }

fn Input.move_down(edit self) {
  @bytes.copy_items(@head, 0, @tail - @head)
  (@head, @start, @tail) = (0, @start - @head, @tail - @head)
  @set_marks()
}

pub fn Input.push(edit self, byte: u8) {
  if @tail == @bytes.size { @move_down() }
  @bytes[@tail] = byte
  @tail += 1
}

// How many bytes of text the rules allow, and fit without moving any.
pub inline fn Input.allowed(self) -> Int { @limit - @tail }

pub inline fn Input.allows_one(self) -> Bool { @tail < @limit }

pub inline fn Input.push_allowed(edit self, byte: u8) {
  require @allows_one()

  // Stores that miss the cache wait for one another, and prefetches don't.
  @bytes.prefetch(@tail)
  @bytes[@tail] = byte
  @tail += 1
}

// Adds the first `count` bytes of a block. Copying all of it needs no branch on the count.
pub inline fn Input.push_block(edit self, block: [u8], count: Size) {
  require count <= block.size, block.size == block_size, block_size <= @allowed()

  @bytes[@tail..@tail + block_size].copy_from(block)
  @tail += count
}

// Removes the last byte that was typed, if there is one and it's plain.
pub inline fn Input.pop_plain(edit self) -> Bool {
  if @tail == @start or not is_plain(@bytes[@tail - 1]) { return false }
  @tail -= 1
  true
}

pub fn Input.extend(edit self, run: [u8]) {
  if run.size > @bytes.size - @tail { @move_down() }
  @bytes[@tail..@tail + run.size].copy_from(run)
  @tail += run.size
}

// Keeps only the first `size` bytes of the half-typed line.
pub fn Input.truncate(edit self, size: Size) {
  require size <= @typed_size()

  @tail = @start + size
}

// Makes what's been typed into a line. It was only typed while `room` had a place for its size.
pub fn Input.finish_line(edit self) {
  if @line_count == 0 { @first_size = @typed_size() } else { @later_sizes.push(@typed_size()) }
  @line_count += 1
  @start = @tail
  @set_marks()
}

pub fn Input.has_line(self) -> Bool { @line_count > 0 }

// Moves as much of the oldest line as fits, and returns how much that was. 0 is an end of file.
pub fn Input.read_line(edit self, edit into: [u8]) -> Size {
  require @has_line(), into.size > 0

  count = min(@first_size, into.size)
  @pop_into(edit into[..count])
  @first_size -= count
  @is_first_started = @first_size > 0
  if @first_size == 0 {
    @line_count -= 1
    if @line_count > 0 { @first_size = @later_sizes.pop() }
  }

  @set_marks()
  count
}

// Moves as many raw bytes as fit, and returns how many that was.
pub fn Input.read_raw(edit self, edit into: [u8]) -> Size {
  require not @has_line()

  count = min(@typed_size(), into.size)
  @pop_into(edit into[..count])
  @set_marks()
  count
}

// Fills all of `into` with the oldest bytes, and removes them.
inline fn Input.pop_into(edit self, edit into: [u8]) {
  end = @head + into.size
  into.copy_from(@bytes[@head..end])

  // An empty input starts over, so one that's read promptly stays in a few cache lines.
  (@head, @start, @tail) = if end == @tail { (0, 0, 0) } else { (end, max(@start, end), @tail) }
}

pub fn Input.clear(edit self) {
  for _ in 1..@line_count { _ = @later_sizes.pop() }
  (@head, @start, @tail) = (0, 0, 0)
  (@line_count, @first_size, @is_first_started) = (0, 0, false)
  @set_marks()
}
