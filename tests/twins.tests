// Makes the same calls on the package and on its plain version, and compares every answer.

import random { Rng }
import taxitty { Job, Mode, Raw, Sizes, Tty }
import ./desk { down, up }
import ./draws { any_mode, any_sequence, editing_keys, interrupt_keys, pick, stray_bytes, texts }
import ./plain/tty as plain

const words: List<Text> = texts + ["12 High Street, by the docks", "東京", "\r\n"]

// The further bytes can start an emoji, a surrogate or an overlong character.
const odd_bytes: List<u8> = stray_bytes + [0xf0, 0x9f, 0xed, 0xa0, 0xc0]

const messages: List<Text> = [
  "",
  ">",
  "cab> ",
  "booking> ",
  "free\n",
  "\n\n",
  "東\t:",
  "a\rb\u{8}\u{8}",
  "e\u{301}\u{7f}\u{1b}",
  "\u{1b}[1;32mcab>\u{1b}[0m ",
  "[5C\u{1b}[?25",
  "h\u{1b}[",
  "\u{1b}",
  "38;2;255;255;255;48;2;100;100;",
  "(cab 7 is free, and waiting at the docks)\nbooking> ",
]

const clock_jumps = [-2ms, -2ms, Duration.from_ms(1 << 60), Duration.from_ms(-(1 << 60))]

data Twins { fast: Tty, plain: plain.Tty, rng: Rng, now: Moment = Moment.epoch() }

fn Twins.new(sizes: Sizes, seed: u64 = 0) -> Twins {
  Twins { fast: Tty.new(Job(0), sizes), plain: plain.Tty.new(Job(0), sizes), rng: random.new(seed) }
}

fn Twins.press(edit self, key: u8) { expect @fast.press(key) == @plain.press(key) }

fn Twins.press_all(edit self, keys: [u8]) { expect @fast.press_all(keys) == @plain.press_all(keys) }

fn Twins.write(edit self, text: Str) { expect @fast.write(text) == @plain.write(text) }

fn Twins.set_mode(edit self, mode: Mode) {
  @fast.set_mode(mode)
  @plain.set_mode(mode)
}

// This and `read` compare whole buffers, since the bytes past the count have to be left alone.
fn Twins.take_output(edit self, size: Size) {
  var fast_buffer = List.filled(size, u8(0xaa)), plain_buffer = List.filled(size, u8(0xaa))
  expect @fast.take_output(edit fast_buffer) == @plain.take_output(edit plain_buffer)
  expect fast_buffer == plain_buffer
}

fn Twins.read(edit self, job: Job, size: Size) {
  var fast_buffer = List.filled(size, u8(0xaa)), plain_buffer = List.filled(size, u8(0xaa))
  expect @fast.read(job, edit fast_buffer, @now) == @plain.read(job, edit plain_buffer, @now)
  expect fast_buffer == plain_buffer
}

fn Twins.any_keys(edit self) -> List<u8> {
  match @rng.below(125) {
    0..=54 => copy pick(edit @rng, words).bytes
    55..=61 => [pick(edit @rng, odd_bytes)]
    62..=64 => [u8(@rng.below(256))]
    65..=66 => [pick(edit @rng, editing_keys)].repeat(@rng.below(20))
    67..=91 => any_sequence(edit @rng)
    else => [pick(edit @rng, editing_keys)]
  }
}

fn Twins.step(edit self) {
  match @rng.below(100) {
    0..=49 => for key in @any_keys() { @press(key) }
    50..=61 => @press_all(List.filled_by(@rng.below(12), _ => @any_keys()).flatten())
    62 => @press(pick(edit @rng, interrupt_keys))
    63..=69 => @write(pick(edit @rng, messages))
    70 => @write(pick(edit @rng, messages).repeat(@rng.below(200)))
    71..=76 => @take_output(pick(edit @rng, [0, 1, 2, 7, 8, 9, 20, 300]))
    77..=82 => @read(@plain.foreground, pick(edit @rng, [1, 2, 5, 16, 300]))
    83 => @read(Job(@rng.below(3)), 4)
    84..=91 => @now += 1ms
    92 => @now += pick(edit @rng, clock_jumps)
    93..=97 => @set_mode(any_mode(edit @rng))
    98 => {
      job = Job(@rng.below(3))
      @fast.set_foreground(job)
      @plain.set_foreground(job)
    }
    else => {
      @fast.cancel_read()
      @plain.cancel_read()
    }
  }

  expect @fast.half_typed() == @plain.half_typed() and @fast.cursor() == @plain.cursor()
  expect @fast.mode == @plain.mode and @fast.foreground == @plain.foreground
}

test "the package agrees with its plain version, however far the screen and the job lag" (
  seed: u64,
) {
  var rng = random.new(seed)
  line = 1 + rng.below([4, 40, 600][rng.below(3)])
  var twins = Twins(Sizes { line, input: line + 1 + rng.below([4, 600][rng.below(2)]) }, seed)
  for _ in 0..6 {
    screen_size = pick(edit twins.rng, [0, 5, 2000, 2000])
    reader_size = pick(edit twins.rng, [0, 1, 300, 300])
    for _ in 0..80 {
      twins.step()
      twins.take_output(screen_size)
      if reader_size > 0 { twins.read(twins.plain.foreground, reader_size) }
    }
  }
}

test "they agree on each key, after each kind of character, in each mode" {
  mode: Mode = each(:cooked, :raw(Raw {}), :raw(Raw { passes_interrupts: true }))
  before = each("", "a", "a\t", "é", "a\u{301}", "\u{1}", "a\r")
  var twins = Twins(Sizes { line: 8, input: 12 })
  twins.set_mode(mode)
  for key in 0..256 {
    twins.press_all(before)
    twins.take_output(64)
    twins.press(u8(key))
    twins.take_output(64)
    twins.press_all("\t\n")
    for _ in 0..3 { twins.read(Job(0), 16) }
  }
}

test "they agree on each first byte, for each amount of room in the line and in the input" {
  (line_room, input_room) = (each(0..=4), each(0..=4))
  is_batched = each(false, true)
  var twins = Twins(Sizes { line: 8, input: 16 })
  for first in 0x80..=0xff {
    twins.press(0x03)
    twins.press_all("{"x".repeat(6 + line_room - input_room)}\n{"x".repeat(8 - line_room)}")
    for key in [u8(first), 0x90, 0x80, 0xbf, 0x80] {
      if is_batched { twins.press_all([key]) } else { twins.press(key) }
      twins.take_output(64)
    }
  }
}

test "they agree while a slow job keeps the input full of lines of one size" {
  size = each(0, 1, 63, 64, 254, 255, 256, 510, 512)
  ending = each("\n", "\u{4}")
  var twins = Twins(Sizes {})
  for _ in 0..3 {
    for _ in 0..=2100 / (size + 1) {
      twins.press_all("x".repeat(size))
      twins.press_all(ending)
      twins.take_output(size + 3)
    }

    for _ in 0..=1500 / (size + 1) { twins.read(Job(0), 300) }
  }
}

test "they agree on where a long row is cut" {
  row = each("x", "東", "cab 7\r", "\u{1b}[32mfree", "_\u{8}7").repeat(1100)
  var twins = Twins(Sizes { line: 40, input: 80 })
  twins.write("x".repeat(32 * 40 + 1020 - each(995..1015)))
  twins.write(row)
  twins.take_output(4000)
}

test "they agree on a batch and on a write, for each amount of room that's left in the output" {
  sizes = Sizes { line: 40, input: 80 }
  room = each(0..50)
  var twins = Twins(sizes)
  twins.write("x".repeat(32 * sizes.line + 1024 - room))
  match each(0..4) {
    0 => twins.press_all("12 High Street, by the docks")
    1 => twins.press_all("12 High Street,\t\t🚕🚕 docks\u{7f}\u{17}\n")
    2 => twins.write("\n".repeat(10))
    else => twins.write("東\n".repeat(5))
  }

  twins.take_output(4000)
}

test "they agree on each key, after each start of a sequence" {
  start = each("", "[", "[1", "[1;", "[1;5", "[1;55", "[2", "[3", "[4", "[ ")
  ending = each("", "D", "~")
  var twins = Twins(Sizes { line: 16, input: 32 })
  for key in 0..256 {
    twins.press_all("ab cd ef\u{1b}[D\u{1b}[D\u{1b}[D\u{1b}[D\u{1b}{start}")
    twins.take_output(200)
    twins.press(u8(key))
    twins.press_all("{ending}x")
    twins.press(0x03)
    twins.take_output(200)
  }
}

test "they agree on each key inside a line, for each amount of room that's left in the output" {
  keys = each("x", "é", "\u{7f}", "\u{15}", "\r", "\u{3}", "\u{1b}[3~", "\u{1b}[H", "\u{1b}[F")
  for room in 0..160 {
    var twins = Twins(Sizes { line: 16, input: 32 })
    twins.press_all("a\t\tb\t東\u{1b}[D\u{1b}[D")
    twins.take_output(2000)
    twins.press_all(down.repeat(32 * 16 + 1020 - room))
    twins.press_all(keys)
    twins.take_output(2000)
  }
}

test "they agree on each key after half a character, for each amount of room in the output" {
  typed = each("a\tb", "a\tb\u{1b}[D\u{1b}[D")
  key: u8 = each(0x95, 0xe6, 0x1b, 0x7f, 0x15, 0x03, 'x', '\r')
  for room in 0..120 {
    var twins = Twins(Sizes { line: 16, input: 32 })
    twins.press_all(typed)
    twins.take_output(2000)
    twins.press_all(down.repeat(32 * 16 + 1020 - room))
    twins.press_all([0xf0, 0x9f, 0x9a])
    for _ in 0..2 {
      twins.press(key)
      twins.take_output(2000)
    }
  }
}

test "they agree on Up, for each amount of room that's left in the output" {
  typed = each("", "a\t東", "a\t\tb\t東\u{1b}[D\u{1b}[D")
  for room in 0..160 {
    var twins = Twins(Sizes { line: 16, input: 32 })
    twins.press_all("\t\té\r{typed}")
    twins.take_output(2000)
    twins.press_all(down.repeat(32 * 16 + 1020 - room))
    twins.press_all(up)
    twins.take_output(2000)
  }
}
