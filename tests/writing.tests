import random { Rng }
import taxitty { Sizes }
import ./desk { Desk, Typed, home, left }

test "tabs stop in the right place after a prompt, and erasing stops at it" {
  prompt = each("cab> ", "free\ncab> ", "東京>", "wait\rcabs\u{8}> ", "a\tcab> ")
  var desk = Desk()
  desk.write(prompt)
  before = desk.picture()
  desk.enter("\t")
  expect desk.flush() == "   "
  desk.enter("\u{7f}\u{7f}\u{15}")
  expect desk.picture() == before
}

test "a tab stops at the same column after a green prompt as after a plain one" {
  prompt = each("cab> ", "\u{1b}[32mcab> \u{1b}[0m")
  is_batched = each(false, true)
  var desk = Desk()
  desk.write(prompt)
  expect desk.flush() == prompt
  expect desk.type_in("7\tx", is_batched) == Typed { echo: "7  x" }
  expect desk.type_in("\u{7f}\u{7f}", is_batched) == Typed { echo: "\u{8} \u{8}".repeat(3) }
}

// The column that the console takes its job's writes to end at, going by where a tab stops.
fn column_after(writes: [Text]) -> Int {
  var desk = Desk()
  for text in writes { desk.write(text) }
  sent = desk.flush()
  column = 8 - desk.type_in("\t", is_batched: false).echo.size

  // Whatever was unfinished comes with the next write.
  _ = desk.type_in("\u{15}", is_batched: false)
  desk.write("m")
  expect sent + desk.flush() == writes.join("").replace("\n", "\r\n") + "m"
  column
}

// An ESC [ sequence takes no columns, even if it moves the cursor, unless something cuts it short.
test column_after {
  ["\u{1b}[m"]              => 0
  ["\u{1b}[ ?@a\u{1b}[? ~"] => 1
  ["a\u{1b}[5C"]            => 1
  ["\u{1b}[32"]             => 0
  ["\u{1b}[3", "2m"]        => 0
  ["\u{1b}", "[32m"]        => 0
  ["\u{1b}[3\u{1b}[0m"]     => 2
  ["\u{1b}\u{1b}[0m"]       => 0
  ["\u{1b}[3\u{1f}m"]       => 3
  ["\u{1b}[3\u{7f}m"]       => 3
  ["\u{1b}[3東m"]           => 5
  ["\u{1b}[3\nm"]           => 1
  ["\u{1b}(B"]              => 2
  ["\u{1b}]0;7\u{7}"]       => 4
}

test "a half-typed line moves past a job's text, and can still be edited" {
  var desk = Desk()
  desk.enter("Zoë\tx")
  desk.write("cab 7 is free\n> ")
  expect desk.picture() == "cab 7 is free\n> Zoë   x|"
  desk.enter("\u{7f}\u{7f}")
  expect desk.picture() == "cab 7 is free\n> Zoë|"
}

test "the cursor keeps its place in a line that's moved" {
  var desk = Desk()
  desk.enter("Zoë\tMill Rd{left.repeat(7)}")
  desk.write("ok\ncab 7> ")
  expect desk.picture() == "ok\ncab 7> Zoë      |Mill Rd" and desk.tty.cursor() == 5
}

test "a drained output takes as much of a job's text, wherever the cursor is in the widest line" {
  var desk = Desk()
  desk.enter("\t".repeat(Sizes {}.line))
  desk.enter(each("", left.repeat(200), home))
  _ = desk.flush()
  desk.write(each("\n".repeat(500), "x".repeat(1000) + "\n"))
}

test "long text is reported as not fitting, and arrives whole when the rest is written" {
  line = each("", "\t\t\t\t", "🚕")
  text = "é\n東".repeat(1000)
  var desk = Desk(Sizes { line: 4, input: 8 }), sent = 0
  desk.enter(line)
  while desk.tty.write(text[sent..]) is :full(count) {
    expect count > 0
    sent += count
    _ = desk.flush()
  }

  var clean = Desk()
  clean.write(text)
  clean.enter(line)
  expect sent > 0 and desk.picture() == clean.picture()
}

test "a drained output has room for a job's text beside the widest possible line" {
  line = each(512, 65_536)
  var desk = Desk(Sizes { line, input: line + 1 })
  desk.enter("\t".repeat(line))
  _ = desk.flush()
  desk.write("cab 7 is free\n")
  expect desk.picture() == "cab 7 is free\n{" ".repeat(8 * line)}|"
}

test "a half-typed line doesn't damage a report that's too long for the output" {
  row = each("cab 7 is free\r\n", "cab 7 is \u{1b}[32mfree\u{1b}[0m\n")
  heading = "=".repeat(each(0..24))
  var desk = Desk(Sizes { line: 16, input: 32 })
  desk.enter("12 High St")
  desk.write_in_pieces("{heading}\n{row.repeat(150)}")
  rows = desk.picture().lines().map(shown => Text(shown))
  expect rows.filter(shown => shown != "cab 7 is free") == [heading, "12 High St|"]
  expect rows.size == 152
}

const scraps: List<Text> = [
  "cab 7",
  "at the docks",
  "東京",
  "e\u{301}",
  "\t",
  "\r",
  "\u{8}\u{8}",
  "\u{1b}[1;32m",
]

fn any_control_sequence(edit rng: Rng) -> Text {
  var sequence = "\u{1b}["
  for _ in 0..rng.below(6) { sequence.push_char(Char(u8(rng.between(0x20, 0x3f)))) }
  sequence.push_char(Char(u8(rng.between(0x40, 0x7e))))
  sequence
}

test "control sequences in a job's text are sent on, and make no difference to the echo" (
  seed: u64,
) {
  var rng = random.new(seed), plain = Desk(), styled = Desk()
  for _ in 0..10 {
    var plain_text = "", styled_text = ""
    for _ in 0..=rng.below(6) {
      part = ["cab", "> ", "[2m", "東", "e\u{301}", "\t", "\r", "\u{8}", "\n"][rng.below(9)]
      plain_text.add(part)
      for _ in 0..rng.below(3) { styled_text.add(any_control_sequence(edit rng)) }
      styled_text.add(part)
    }

    if rng.chance(0.5) { styled_text.add(any_control_sequence(edit rng)) }
    plain.write(plain_text)
    styled.write(styled_text)
    _ = plain.flush()
    expect styled.flush().contains(styled_text.replace("\n", "\r\n"))

    keys = ["\t", "7\tx", "\t\u{7f}", "\u{17}\t", "\t\r"][rng.below(5)]
    expect styled.type_in(keys, is_batched: false) == plain.type_in(keys, is_batched: false)
    expect styled.picture() == plain.picture()
  }
}

// Returns a sequence of up to 64 bytes, counting any that are abandoned just before it.
fn any_long_sequence(edit rng: Rng) -> Text {
  var sequence = any_control_sequence(edit rng)
  while rng.chance(0.2) and sequence.size < 50 {
    abandoned = any_control_sequence(edit rng)
    sequence.insert(0, abandoned[..rng.between(1, abandoned.size - 1)])
  }

  if rng.chance(0.2) {
    sequence.insert(sequence.size - 1, "0".repeat(64 - sequence.size))
  }

  sequence
}

test "a sequence that's split is sent as though it had begun the write that ends it" (seed: u64) {
  var rng = random.new(seed), split = Desk(), whole = Desk(), sequence = "", sent = 0
  for _ in 0..20 {
    text = ["", "cab> ", "[2m", "東\t", "free\n", "\u{1b}[0m"][rng.below(6)]
    whole.write(sequence + text)
    var next = sequence[sent..] + text
    (sequence, sent) = (any_long_sequence(edit rng), 0)
    for _ in 0..=rng.below(4) {
      cut = rng.between(sent, sequence.size - 1)
      split.write(replace(edit next, "") + sequence[sent..cut])
      sent = cut
      expect split.flush() == whole.flush()

      keys = ["", "2J", "c", "\té", "\u{7f}", left, "\r"][rng.below(7)]
      is_batched = rng.chance(0.5)
      expect split.type_in(keys, is_batched) == whole.type_in(keys, is_batched)
    }
  }
}

// Returns rows of under 1,000 bytes that go back over themselves and change color, and a prompt.
fn any_report(edit rng: Rng) -> Text {
  var report = ""
  while report.size < 5000 {
    for _ in 0..rng.below([8, 80][rng.below(2)]) { report.add(scraps[rng.below(scraps.size)]) }
    report.add(["\n", "\r\n"][rng.below(2)])
  }

  report + "\u{1b}[1mcab>\u{1b}[0m "
}

test "a report looks the same however far the screen lags, whatever is typed meanwhile" (
  seed: u64,
) {
  var rng = random.new(seed), sent = 0
  report = any_report(edit rng)
  var slow = Desk(Sizes { line: 16, input: 32 }), shown = List<u8>()
  while slow.tty.write(report[sent..]) is :full(count) {
    sent += count
    var buffer = List.filled(rng.below([40, 2000][rng.below(2)]), u8(0))
    shown.extend(buffer[..slow.tty.take_output(edit buffer)])
    for key in ["a", "St", "\t", "\u{7f}"][rng.below(4)].bytes { _ = slow.press(key) }
  }

  var roomy = Desk(), buffer = [u8(0); 2000]
  shown.extend(buffer[..slow.tty.take_output(edit buffer)])
  slow.screen.show(shown.utf8_lossy())
  roomy.write(report)
  roomy.enter(slow.tty.half_typed())
  expect slow.picture() == roomy.picture()
}

test "a row that's too long for the output keeps its CR LF, its colors and its overstrikes" {
  ending = each("\r\n", "\u{1b}[1;32mfree\u{1b}[0m\n", "7\u{8}7\n")
  text = "x".repeat(each(1400..1430)) + ending
  var desk = Desk(Sizes { line: 16, input: 32 }), roomy = Desk()
  desk.enter("12 High St")
  _ = desk.flush()
  desk.write_in_pieces(text)
  roomy.write(text)
  roomy.enter("12 High St")
  expect desk.picture() == roomy.picture()
}

test "a row waits for room, and is only cut once more than 1,000 bytes of it fit" {
  var desk = Desk(Sizes { line: 16, input: 32 }), buffer = [u8(0); 1]
  desk.write("=".repeat(32 * 16 + 1020 - 1007))
  row = "x".repeat(2000)
  expect desk.tty.write("cab 7\n{row}") == :full(6)
  expect desk.tty.write(row) == :full(0)
  _ = desk.tty.take_output(edit buffer)
  expect desk.tty.write(row) == :full(1001)
}
