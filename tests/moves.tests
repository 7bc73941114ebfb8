// Moving the cursor, and the keys and calls that act on the whole line wherever it is.

import taxitty { Interrupt, Raw, Sizes }
import ./desk { Desk, Typed, booking, down, end, home, left, right, word_left, word_right }

// Returns the picture and the bytes before the cursor, after checking that the line is unchanged.
fn moved(line: Str, keys: [Str]) -> (Text, Int) {
  var desk = Desk(Sizes { line: line.size, input: line.size + 1 })
  desk.enter(line)
  desk.enter(keys.join(""))
  expect desk.tty.half_typed() == line.bytes
  (desk.picture(), desk.tty.cursor())
}

test moved {
  "cab", [left]                                  => ("ca|b", 2)
  "cab", [home, right]                           => ("c|ab", 1)
  "cab", ["\u{1b}[1~"]                           => ("|cab", 0)
  "cab", [home, end]                             => ("cab|", 3)
  "cab", [home, "\u{1b}[4~"]                     => ("cab|", 3)
  "a\t\u{1}b", [left, left]                      => ("a       |^Ab", 2)
  "a\t\u{1}b", [home, right, right, right]       => ("a       ^A|b", 3)
  "e\u{301}€x", [home, right]                    => ("e\u{301}|€x", 3)
  "e\u{301}€x", [home, right, right]             => ("e\u{301}€|x", 6)
  "\u{301}\u{9b}x", [home, right, right]         => ("??|x", 4)
  "12 St-Ives \t", [word_left]                   => ("12 |St-Ives", 3)
  "12 \tMill Rd", [home, word_right]             => ("12|      Mill Rd", 2)
  "12 \tMill Rd", [home, word_right, word_right] => ("12      Mill| Rd", 8)
  "a \u{301} b c", [home, right, word_right]     => ("a \u{301} b| c", 6)
}

test "a move with nothing to pass over does nothing" {
  var desk = Desk()
  desk.enter(each("", "cab"))
  _ = desk.flush()
  expect desk.type_in(right + word_right + end, is_batched: false) == Typed {}
  _ = desk.type_in(home, is_batched: false)
  expect desk.type_in(left + word_left + home, is_batched: false) == Typed {}
}

test "Enter and Ctrl-D pass on the whole line" {
  (key, picture, line) =
    each(("\r", "12 High St\n|", "12 High St\n"), ("\u{4}", "12 High St|", "12 High St"))
  var desk = Desk()
  expect desk.shows_after("12 High St{word_left}{left}{key}", each(false, true)) == picture
  expect desk.tty.cursor() == 0 and desk.read() == line
}

test "an interrupt drops a sequence, and is shown after the whole line" {
  is_batched = each(false, true)
  var desk = Desk()
  _ = desk.shows_after("a{down}\u{1b}[15~\u{1b}b\u{1b}[1\r", is_batched)
  expect desk.read(64) == "ab\n"
  expect desk.shows_after("xy{left}\u{1b}[", is_batched) == "ab\nx|y"
  outcome = if is_batched { desk.tty.press_all([0x03])?.outcome } else { desk.press(0x03) }
  expect outcome == :interrupted(Interrupt { job: booking, signal: :interrupt })
  expect desk.shows_after("D\r", is_batched) == "ab\nxy^C\nD\n|"
  expect desk.read(64) == "D\n"
}

test "raw mode gets the whole line, and passes sequences on" {
  is_batched = each(false, true)
  var desk = Desk()
  expect desk.shows_after("abc{home}", is_batched) == "|abc"
  desk.tty.set_mode(:raw(Raw { enough: 1 }))
  desk.write("?")
  expect desk.picture() == "abc?|"
  expect desk.type_in(left, is_batched) == Typed {}
  expect desk.tty.cursor() == 0 and desk.read(64) == "abc\u{1b}[D"
}

// Returns a console with the widest possible line after its cursor, and an output full of bells.
fn jammed() -> Desk {
  var desk = Desk()
  desk.enter("\t".repeat(Sizes {}.line) + home)
  while desk.press(0x1b) == :accepted { _ = desk.tty.press_all(down[1..]) }
  desk
}

test "an interrupt and raw mode reach the line's end, however full the output is" {
  row = " ".repeat(8 * Sizes {}.line)
  var interrupted = jammed(), raw = jammed()
  expect interrupted.press(0x03) == :interrupted(Interrupt { job: booking, signal: :interrupt })
  expect interrupted.picture() == "{row}^C\n|"
  raw.tty.set_mode(:raw(Raw {}))
  expect raw.picture() == "{row}|"
  expect raw.read() == "\t".repeat(Sizes {}.line)
}

test "a move that doesn't fit the output changes nothing, and its last byte can be pressed again" {
  var desk = jammed(), buffer = [u8(0); 100]
  count = desk.tty.take_output(edit buffer)
  desk.screen.show(buffer[..count].utf8_lossy())
  desk.enter("\u{1b}[")
  for key in "F\r\u{4}".bytes { expect desk.press(key) == :full(:output) }
  expect desk.tty.cursor() == 0 and desk.picture() == "|"
  desk.enter("F")
  expect desk.tty.cursor() == Sizes {}.line
}
