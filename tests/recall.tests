// Bringing back the last line with Up.

import taxitty { Interrupt, Raw, Sizes }
import ./desk { Desk, Typed, booking, down, home, left, search, up, word_right }

test "Up brings back a line that's been read, to be edited like any other" {
  is_batched = each(false, true)
  var desk = Desk()
  _ = desk.shows_after("14:30 Grand Hotel\r", is_batched)
  expect desk.read(64) == "14:30 Grand Hotel\n"
  desk.write("cab> ")
  expect desk.shows_after(up, is_batched) == "14:30 Grand Hotel\ncab> 14:30 Grand Hotel|"
  expect desk.screen.column == 22 and desk.tty.cursor() == 17
  expect desk.read(64) == "<waiting>"
  _ = desk.shows_after("{home}{word_right}\u{7f}\u{7f}45\r", is_batched)
  expect desk.read(64) == "14:45 Grand Hotel\n"
  expect desk.shows_after(up, is_batched)
    == "14:30 Grand Hotel\ncab> 14:45 Grand Hotel\n14:45 Grand Hotel|"
}

test "it replaces a longer line on both sides of the cursor, and its tabs count the new prompt" {
  is_batched = each(false, true)
  var desk = Desk()
  _ = desk.shows_after("7\tCafé東\r\n", is_batched)
  desk.write("booking> ")
  expect desk.shows_after("a much longer line than that{left.repeat(3)}{up}", is_batched)
    == "7       Café東\nbooking> 7      Café東|"
  expect desk.screen.column == 22 and desk.tty.cursor() == 10
  expect desk.shows_after("\u{7f}".repeat(6), is_batched) == "7       Café東\nbooking> 7|"
  expect desk.screen.column == 10
}

test "it rings until a line is entered, and neither an empty line nor an edit changes that line" {
  is_batched = each(false, true)
  var desk = Desk()
  expect desk.type_in("ab{left}{up}", is_batched) == Typed { echo: "ab\u{8}\u{7}" }
  expect desk.picture() == "a|b"
  expect desk.shows_after("\r\r{up}", is_batched) == "ab\n\nab|"
  expect desk.shows_after("c{up}", is_batched) == "ab\n\nab|"
  expect desk.type_in(down, is_batched) == Typed { echo: "\u{7}" }
  _ = desk.shows_after("\r", is_batched)
  for line in ["ab\n", "\n", "ab\n", "<waiting>"] { expect desk.read(64) == line }
}

test "the last line outlasts an interrupt and a change of foreground" {
  is_batched = each(false, true)
  var desk = Desk()
  _ = desk.shows_after("find Mill\r", is_batched)
  outcome = if is_batched { desk.tty.press_all([0x03])?.outcome } else { desk.press(0x03) }
  expect outcome == :interrupted(Interrupt { job: booking, signal: :interrupt })
  desk.tty.set_foreground(search)
  expect desk.read(64) == "<waiting>"
  _ = desk.shows_after("{up}s\r", is_batched)
  for line in ["find Mills\n", "<waiting>"] { expect desk.read(64) == line }
}

test "raw mode passes Up on, and neither raw bytes nor what Ctrl-D passes on are remembered" {
  is_batched = each(false, true)
  var desk = Desk()
  _ = desk.shows_after("pay\r", is_batched)
  expect desk.read(64) == "pay\n"
  desk.tty.set_mode(:raw(Raw { enough: 1 }))
  expect desk.type_in("4929\r{up}", is_batched) == Typed {}
  expect desk.read(64) == "4929\r\u{1b}[A"
  expect desk.type_in("77", is_batched) == Typed {}
  desk.tty.set_mode(:cooked)
  _ = desk.shows_after("x\u{4}", is_batched)
  for line in ["77", "x"] { expect desk.read(64) == line }
  expect desk.shows_after(up, is_batched) == "pay\nxpay|"
  expect desk.tty.half_typed() == "pay"
}

test "Up replaces a full line, even if a job's message comes between its bytes" {
  is_batched = each(false, true)
  var desk = Desk(Sizes { line: 4, input: 64 })
  _ = desk.shows_after("Cabs\rTaxi\u{1b}[", is_batched)
  desk.write("cab 7 free\n")
  typed = desk.type_in("A", is_batched)
  expect typed.refused == [] and not typed.echo.contains("\u{7}")
  expect desk.picture() == "Cabs\ncab 7 free\nCabs|"
  expect desk.type_in("x", is_batched) == Typed { echo: "\u{7}", refused: [('x', :line)] }
  _ = desk.shows_after("\r", is_batched)
  for line in ["Cabs\n", "Cabs\n"] { expect desk.read(64) == line }
}

test "a line that a change of mode passes on isn't remembered, even if Enter comes next" {
  is_batched = each(false, true)
  var desk = Desk()
  _ = desk.shows_after("pay\ncard ", is_batched)
  desk.tty.set_mode(:raw(Raw {}))
  _ = desk.shows_after(each("", "4929", "4929\r"), is_batched)
  desk.tty.set_mode(:cooked)
  expect desk.shows_after("{each("\r", "\n")}{up}", is_batched) == "pay\ncard\npay|"
}

test "Up is refused, and harms nothing, if the input can't hold the whole line and its newline" {
  is_batched = each(false, true)
  var desk = Desk(Sizes { line: 5, input: each(10, 11) })
  _ = desk.shows_after("Café\rab{left}", is_batched)
  expect desk.type_in(up, is_batched) == Typed { echo: "\u{7}", refused: [('A', :input)] }

  // The sequence is over, so this A is text.
  expect desk.shows_after("A", is_batched) == "Café\naA|b"
  expect desk.read() == "Café\n"
  expect desk.shows_after(up, is_batched) == "Café\nCafé|"
}

test "the line that Up replaces makes room for it" {
  var desk = Desk(Sizes { line: 5, input: 12 })
  keys = "Café\r{each("", "ab", "abcde")}{up}\r"
  expect desk.shows_after(keys, is_batched: each(false, true)) == "Café\nCafé\n|"
  for line in ["Café\n", "Café\n", "<waiting>"] { expect desk.read() == line }
}

test "Up is refused if ends of file fill the input" {
  var desk = Desk(Sizes { line: 1, input: 3 })
  desk.enter("a\r")
  expect desk.read() == "a\n"
  expect desk.type_in("\u{4}\u{4}\u{4}{up}", is_batched: each(false, true)).refused
    == [('A', :input)]
  expect desk.tty.half_typed() == ""
}

test "an Up that finds the output full changes nothing, and works once that's collected" {
  tabs = "\t".repeat(Sizes {}.line - 1)
  var desk = Desk()
  _ = desk.shows_after("{tabs}\t\r", is_batched: true)
  desk.enter("{tabs}x{each("", left, home)}\u{1b}[")
  cursor = desk.tty.cursor()
  expect desk.press('A') == :full(:output)
  expect desk.tty.half_typed() == "{tabs}x" and desk.tty.cursor() == cursor
  _ = desk.flush()
  expect desk.shows_after("A", is_batched: false) == "\n{" ".repeat(8 * Sizes {}.line)}|"
}

test "an Enter that's refused isn't remembered" {
  var desk = Desk()
  _ = desk.shows_after("one\rtwo{home}", is_batched: true)

  // The bells leave room for most keys, but not to go to the line's end first.
  desk.enter(down.repeat(32 * Sizes {}.line + 1000))
  expect desk.press('\r') == :full(:output)
  _ = desk.flush()
  desk.enter(up)
  expect desk.tty.half_typed() == "one"
}
