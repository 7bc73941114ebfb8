// Editing inside a line. A picture has a | at the cursor.

import taxitty { Sizes }
import ./desk { Desk, Typed, end, forward_delete, home, left, right, word_left, word_right }

test "a slip is mended where it is" {
  is_batched = each(false, true)
  var desk = Desk()
  desk.write("cab> ")
  expect desk.shows_after("12 Hgh St{left.repeat(5)}i", is_batched) == "cab> 12 Hi|gh St"
  expect desk.screen.column == 10 and desk.tty.cursor() == 5
  expect desk.shows_after("\r", is_batched) == "cab> 12 High St\n|"
  expect desk.read(64) == "12 High St\n"
}

test "a later tab reaches its new stop, and nothing is left past the end" {
  is_batched = each(false, true)
  var desk = Desk()
  desk.write("cab> ")
  expect desk.shows_after("7\tMill Rd", is_batched) == "cab> 7  Mill Rd|"
  expect desk.shows_after("{home}12", is_batched) == "cab> 12|7        Mill Rd"
  expect desk.shows_after("\u{7f}", is_batched) == "cab> 1|7 Mill Rd"
  expect desk.shows_after(end, is_batched) == "cab> 17 Mill Rd|"
}

test "a character is passed over and erased with its accents" {
  is_batched = each(false, true)
  var desk = Desk()
  _ = desk.shows_after("Cafe\u{301}東x", is_batched)
  for (column, cursor) in [(6, 9), (4, 6), (3, 3)] {
    _ = desk.shows_after(left, is_batched)
    expect desk.screen.column == column and desk.tty.cursor() == cursor
  }

  expect desk.shows_after(forward_delete, is_batched) == "Caf|東x"
  expect desk.shows_after(right, is_batched) == "Caf東|x" and desk.screen.column == 5
  expect desk.shows_after("\u{4}", is_batched) == "Caf東x|" and desk.screen.column == 6
  expect desk.read(64) == "Caf東x"
}

test "Ctrl-W erases back from the cursor, and Ctrl-U erases on both sides" {
  is_batched = each(false, true)
  var desk = Desk()
  expect desk.shows_after("12 Old Mill Rd{word_left}{word_left}", is_batched) == "12 Old |Mill Rd"
  expect desk.shows_after("\u{17}", is_batched) == "12 |Mill Rd"
  expect desk.shows_after("{word_right}s", is_batched) == "12 Mills| Rd"
  expect desk.shows_after("\u{15}", is_batched) == "|"
}

test "a full line can be moved through and erased from, and refuses text as before" {
  is_batched = each(false, true)
  var desk = Desk(Sizes { line: 4, input: 64 })
  typed = desk.type_in("Cabs\u{1b}[1~{left}", is_batched)
  expect typed.refused == [] and not typed.echo.has(0x07) and desk.picture() == "|Cabs"
  expect desk.type_in("x", is_batched) == Typed { echo: "\u{7}", refused: [('x', :line)] }
  expect desk.shows_after(forward_delete, is_batched) == "|abs"
  expect desk.type_in("é", is_batched)
    == Typed { echo: "\u{7}\u{7}", refused: [(0xc3, :line), (0xa9, :line)] }

  expect desk.shows_after("T\r", is_batched) == "Tabs\n|"
  expect desk.read(64) == "Tabs\n"
}

test "a job's message can come in the middle of a sequence" {
  is_batched = each(false, true)
  var desk = Desk()
  _ = desk.shows_after("12 Hgh St{left.repeat(4)}\u{1b}[", is_batched)
  desk.write("cab 7 free\n")
  expect desk.shows_after("Di", is_batched) == "cab 7 free\n12 Hi|gh St"
}

test "an erase with nothing to pass over does nothing" {
  var desk = Desk()
  desk.enter("cab")
  _ = desk.flush()
  expect desk.type_in(forward_delete, is_batched: false) == Typed {}
  _ = desk.type_in(home, is_batched: false)
  expect desk.type_in("\u{7f}\u{8}\u{17}", is_batched: false) == Typed {}
  expect desk.tty.half_typed() == "cab" and desk.tty.cursor() == 0
}

// Types at the start of a line that began with an accent.
fn before_accent(keys: Str) -> (Text, Int) {
  var desk = Desk()
  (desk.shows_after("\u{301}z{home}{keys}", is_batched: false), desk.tty.cursor())
}

test before_accent {
  "e"                 => ("e\u{301}|z", 1)
  "ab"                => ("ab\u{301}|z", 2)
  "é"                 => ("é\u{301}|z", 2)
  "e\u{7f}"           => ("|z", 0)
  "e{left}"           => ("|e\u{301}z", 0)
  "e{right}"          => ("e\u{301}z|", 4)
  "e{forward_delete}" => ("e\u{301}|", 3)
}

test "a key with nothing to pass over still takes the cursor out of a character" {
  is_batched = each(false, true)
  var desk = Desk()
  _ = desk.shows_after("\u{301}{home}e", is_batched)
  expect desk.tty.cursor() == 1
  expect desk.type_in(each(right, word_right, end, forward_delete), is_batched) == Typed {}
  expect desk.tty.half_typed() == "e\u{301}" and desk.tty.cursor() == 3
}

test "stray bytes join once what's between them is erased, and part again" {
  var desk = Desk()
  expect desk.shows_after(concat([[0xe2, 0x82, 'x', 0xac, 'z'], left, left]), false) == "??x|?z"
  expect desk.shows_after("\u{7f}", false) == "€|z" and desk.tty.cursor() == 2
  expect desk.shows_after("y", false) == "??y|?z"
}

test "a collected output has room for any key, anywhere in the widest line" {
  var desk = Desk()
  desk.enter("\t".repeat(Sizes {}.line - 1))
  _ = desk.type_in(each(home, home + right, left.repeat(256), left), is_batched: true)
  key = each("\t", "\u{7f}", "\u{17}", "\u{15}", "\r", forward_delete, home, end, word_right)
  expect desk.type_in(key, is_batched: false).refused == []
}
