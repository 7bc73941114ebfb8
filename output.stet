// The bytes that are on their way to a console's screen. Callers check `room` before they add any,
// so that an echo is never sent in part.

import ./keys { block_size }
import ./specs/echo { blanks, repeated, rub_outs }

// Rubbing out one column takes a backspace, a space and another backspace.
pub const rub_out_size = 3

// An interrupt's echo is ^C CR LF, or the like.
pub const interrupt_echo_size = 4

// Short echoes, with their first byte lowest.
const spaces: u64 = 0x2020_2020_2020_2020
pub const one_rub_out: u64 = 0x08_20_08
const two_rub_outs: u64 = 0x08_20_08_08_20_08
const cr_lf: u64 = 0x0a_0d

// The part of a word that's past an echo of each size.
const kept_bytes: [u64; 9] = [
  0xffff_ffff_ffff_ffff, 0xffff_ffff_ffff_ff00, 0xffff_ffff_ffff_0000, 0xffff_ffff_ff00_0000,
  0xffff_ffff_0000_0000, 0xffff_ff00_0000_0000, 0xffff_0000_0000_0000, 0xff00_0000_0000_0000,
  0x0000_0000_0000_0000,
]

const bell: u8 = 0x07
const backspace: u8 = 0x08

// Stands in `held` while the output is in the buffer. No echo has these bytes.
const buffered = u64.max_value()

// One key's echo is usually collected before the next key comes, so it's `held` in a word, and
// never touches the buffer. It has no byte that's 0, so the word also tells its size. Any other
// output is in `bytes`, from `head` to `tail`.
pub type Output {
  bytes: List<u8>,
  head: Size = 0,
  tail: Size = 0,
  pub readonly capacity: Size,
  // How much of that is kept back for what can't wait for room, such as an interrupt.
  pub readonly reserve: Size,
  held: u64 = 0,
} where head <= tail <= bytes.size
  // The spare bytes are never used to hold more than the capacity.
  claim @tail - @head <= @capacity and 512 <= @capacity <= @bytes.size - block_size
  claim every method { @capacity == old @capacity and @reserve == old @reserve }

// The bytes that the screen hasn't had yet, oldest first.
pub spec fn Output.waiting(self) -> [u8] {
  opaque

  claim result.size <= @capacity
  claim if @held == 0 { result.size == 0 }

  if @held == buffered { @bytes[@head..@tail] } else { held_bytes(@held) }
}

pub spec fn Output.is_in_buffer(self) -> Bool { @held == buffered }

// Whether `size` more bytes fit, if they may use the reserve.
pub spec fn Output.fits(self, size: Int) -> Bool { @waiting().size + size <= @capacity }

// Whether this is `earlier`, with `added` behind what was waiting there.
pub spec fn Output.follows(self, earlier: Output, added: [u8]) -> Bool {
  @waiting() == earlier.waiting() + added
    and @capacity == earlier.capacity
    and @reserve == earlier.reserve
}

spec fn bytes_of(word: u64) -> [u8] {
  [
    byte_of(word, 0),
    byte_of(word, 1),
    byte_of(word, 2),
    byte_of(word, 3),
    byte_of(word, 4),
    byte_of(word, 5),
    byte_of(word, 6),
    byte_of(word, 7),
  ]
}

// A word's bytes, up to the last that isn't 0.
pub spec fn held_bytes(word: u64) -> [u8] { bytes_of(word)[..held_size(word)] }

spec fn held_size(word: u64) -> Int {
  Int(word > 0)
    + Int(word >= 1 << 8)
    + Int(word >= 1 << 16)
    + Int(word >= 1 << 24)
    + Int(word >= 1 << 32)
    + Int(word >= 1 << 40)
    + Int(word >= 1 << 48)
    + Int(word >= 1 << 56)
}

pub fn Output.new(capacity: Size, reserve: Size) -> Output {
  require capacity - reserve >= block_size * 40
  claim result.capacity == capacity and result.reserve == reserve and result.waiting().size == 0

  // The spare part has to be collected before the bytes are moved down again, so moving stays cheap
  // even if the output is always full. It also lets a few bytes be stored as a whole word or block.
  // Time bench/main.stet after changing its size. If a console's buffers add up to a multiple of
  // 1 KB, many consoles' inputs share a few cache sets, and a key takes twice as long.
  Output { bytes: List.filled(capacity + (capacity - reserve) / 40, u8(0)), capacity, reserve }
}

pub inline fn Output.size(self) -> Size {
  claim result == @waiting().size

  if @held == buffered { @tail - @head } else { size_of(@held) }
}

pub inline fn Output.room(self) -> Int {
  claim result == @capacity - @waiting().size - @reserve

  @capacity - @size() - @reserve
}

inline fn size_of(echo: u64) -> Size {
  claim result == held_size(echo)

  (echo.bit_width() + 7) / 8
}

pub inline fn Output.is_empty(self) -> Bool { @held == 0 }

pub inline fn Output.hold_spaces(edit self, count: u8) {
  proved require @is_empty(), count <= 8
  claim @waiting() == old @waiting() + blanks(count)

  @held = spaces & ~kept_bytes[count]
}

// Puts an echo in an empty output.
pub inline fn Output.hold(edit self, echo: u64) {
  proved require @is_empty(), echo != buffered
  claim @waiting() == old @waiting() + held_bytes(echo)

  @held = echo
}

// Moves as many bytes as fit, and returns how many that was.
pub inline fn Output.drain(edit self, edit into: [u8]) -> Size {
  claim result == min((old @waiting()).size, into.size)
  claim into == (old @waiting())[..result] + (old into)[result..]
  claim @waiting() == (old @waiting())[result..]

  echo = @held
  if echo < 0x100 and into.size > 0 {
    // Whether there's a byte depends on the mode, which is too hard to predict for a branch.
    size = Int(echo != 0)
    into[0] = (into[0] & u8.wrap(size - 1)) | u8(echo)
    @held = 0
    return size
  }

  if echo == buffered or into.size < 8 { return @drain_buffer(edit into) }
  size = size_of(echo)
  store_echo(edit into, echo, size)
  @held = 0
  size
}

// Puts an echo of `size` bytes at the start of `into`, and leaves the rest as it was.
inline fn store_echo(edit into: [u8], echo: u64, size: Size) {
  proved require into.size >= 8, size == held_size(echo)
  claim into == held_bytes(echo) + (old into)[size..]

  word = into.load_le64(0)
  merged = (word & kept_bytes[size]) | echo
  prove every k in 0..8 {
    byte_of(merged, k) == if k < size { byte_of(echo, k) } else { byte_of(word, k) }
  }

  into.store_le64(0, merged)
}

fn Output.drain_buffer(edit self, edit into: [u8]) -> Size {
  claim result == min((old @waiting()).size, into.size)
  claim into == (old @waiting())[..result] + (old into)[result..]
  claim @waiting() == (old @waiting())[result..]

  @use_buffer()
  count = min(@tail - @head, into.size)
  into[..count].copy_from(@bytes[@head..@head + count])
  @head += count
  if @head == @tail { @held = 0 }
  count
}

// Moves what's held to the start of the buffer, so an output that's drained promptly stays in a few
// cache lines.
inline fn Output.use_buffer(edit self) {
  claim @waiting() == old @waiting() and @held == buffered

  if @held == buffered { return }
  @bytes.store_le64(0, @held)
  (@head, @tail, @held) = (0, size_of(@held), buffered)
}

fn Output.move_down(edit self) {
  @bytes.copy_items(@head, 0, @tail - @head)
  (@head, @tail) = (0, @tail - @head)
}

// Makes sure that there are `size` bytes after `tail`.
inline fn Output.make_room(edit self, size: Size) {
  proved require @fits(size - block_size)
  claim @waiting() == old @waiting() and @held == buffered and @tail + size <= @bytes.size

  @use_buffer()
  if size > @bytes.size - @tail { @move_down() }
}

// Adds the low `size` bytes of `word`.
inline fn Output.push_word(edit self, word: u64, size: Size) {
  require size <= 8
  proved require @fits(size)
  claim @waiting() == old @waiting() + bytes_of(word)[..size]

  @make_room(8)
  @bytes.store_le64(@tail, word)
  @tail += size
}

// Adds an echo of `size` bytes, and holds it if there's nothing before it.
inline fn Output.push_echo(edit self, echo: u64, size: Size) {
  proved require @fits(size), size == held_size(echo), echo != buffered
  claim @waiting() == old @waiting() + held_bytes(echo)

  if @is_empty() { @hold(echo) } else { @push_word(echo, size) }
}

// Adds a byte that isn't 0.
pub inline fn Output.push(edit self, byte: u8) {
  proved require @fits(1), byte != 0
  claim @waiting() == old @waiting() + [byte]

  @push_echo(byte, 1)
}

pub fn Output.extend(edit self, run: [u8]) {
  proved require @fits(run.size)
  claim @waiting() == old @waiting() + run and @is_in_buffer()

  @make_room(run.size)
  @bytes[@tail..@tail + run.size].copy_from(run)
  @tail += run.size
}

// Returns the last `size` bytes that were added.
pub inline fn Output.newest(self, size: Size) -> [u8] {
  proved require @is_in_buffer(), size <= @waiting().size
  claim result == @waiting()[@waiting().size - size..]

  @bytes[@tail - size..@tail]
}

// Keeps only the oldest `size` bytes.
pub fn Output.truncate(edit self, size: Size) {
  proved require size <= @waiting().size
  claim @waiting() == (old @waiting())[..size]

  @use_buffer()
  @tail = @head + size
}

// Adds the first `count` bytes of a block. Copying all of it needs no branch on the count.
pub inline fn Output.push_block(edit self, block: [u8], count: Size) {
  require count <= block.size, block.size == block_size
  proved require @fits(count)
  claim @waiting() == old @waiting() + block[..count]

  @make_room(block_size)
  @bytes[@tail..@tail + block_size].copy_from(block)
  @tail += count
}

// Shows a control character as two, such as ^C.
pub fn Output.push_control(edit self, byte: u8) {
  proved require @fits(2), byte is 0..=0x1f | 0x7f
  claim @waiting() == old @waiting() + ['^', if byte == 0x7f { '?' } else { u8(byte + 64) }]

  @push_echo('^' | u64(byte ^ 0x40) << 8, 2)
}

pub inline fn Output.push_spaces(edit self, count: u8) {
  proved require @fits(count), count <= 8
  claim @waiting() == old @waiting() + blanks(count)

  @push_word(spaces, count)
}

pub inline fn Output.rub_out_one(edit self) {
  proved require @fits(3)
  claim @waiting() == old @waiting() + rub_outs(1)

  @push_word(one_rub_out, rub_out_size)
}

pub inline fn Output.rub_out(edit self, columns: Size) {
  proved require @fits(3 * columns)
  claim @waiting() == old @waiting() + rub_outs(columns)

  size = columns * rub_out_size
  @make_room(size + 8)
  spec before = self
  for at in 0..size by 2 * rub_out_size {
    invariant @bytes.size == before.bytes.size and @bytes[..@tail] == before.bytes[..@tail]
    invariant every i in 0..at {
      @bytes[@tail + i] == if i % 3 == 1 { ' ' } else { 8 }
    }

    @bytes.store_le64(@tail + at, two_rub_outs)
  }

  @tail += size
}

pub fn Output.repeat(edit self, byte: u8, count: Size) {
  proved require @fits(count)
  claim @waiting() == old @waiting() + repeated(byte, count)

  @make_room(count)
  @bytes[@tail..@tail + count].fill(byte)
  @tail += count
}

pub fn Output.back_up(edit self, columns: Size) {
  proved require @fits(columns)
  claim @waiting() == old @waiting() + repeated(8, columns)

  @repeat(backspace, columns)
}

// Blanks the columns from the cursor on, and leaves it where it was.
pub fn Output.blank_ahead(edit self, columns: Size) {
  proved require @fits(2 * columns)
  claim @waiting() == old @waiting() + repeated(' ', columns) + repeated(8, columns)

  @repeat(' ', columns)
  @back_up(columns)
}

pub inline fn Output.new_row(edit self) {
  proved require @fits(2)
  claim @waiting() == old @waiting() + ['\r', '\n']

  @push_echo(cr_lf, 2)
}

// Echoes an interrupt key and starts a new row.
pub fn Output.show_interrupt(edit self, key: u8) {
  proved require key <= 0x1f, @fits(4)
  claim @waiting() == old @waiting() + ['^', u8(key + 64), '\r', '\n']

  @push_control(key)
  @new_row()
}

pub fn Output.ring_bell(edit self) {
  proved require @fits(1)
  claim @waiting() == old @waiting() + [7]

  @push(bell)
}
