// Keys that send ESC, [ and more.

import taxitty { Raw, Sizes }
import ./desk { Desk, Typed, down, search }

test "an unknown sequence rings the bell, and a broken one is dropped" {
  var desk = Desk()
  expect desk.type_in("a{down}\u{1b}[15~\u{1b}b\u{1b}[1\r", is_batched: each(false, true))
    == Typed { echo: "a\u{7}\u{7}b\r\n" }

  expect desk.read(64) == "ab\n"
}

test "a sequence of any length is accepted, however full the line and the input are" {
  var desk = Desk(Sizes { line: 2, input: 3 })
  desk.enter(each("ab", "ab\r"))
  _ = desk.flush()
  parameters = "1;5".repeat(each(2, 100, 30_000))
  expect desk.type_in("\u{1b}[{parameters}D", is_batched: each(false, true))
    == Typed { echo: "\u{7}" }
}

test "a byte that breaks a sequence drops it, even if the line has no room for that byte" {
  var desk = Desk(Sizes { line: 1, input: 8 })
  expect desk.type_in("\u{1b}{down}\u{1b}[éA", is_batched: each(false, true))
    == Typed { echo: "\u{7}\u{7}\u{7}A", refused: [(0xc3, :line), (0xa9, :line)] }
}

test "a sequence outlasts a read, a write, a new foreground and setting cooked mode again" {
  var desk = Desk()
  desk.enter("one\r\u{1b}[")
  expect desk.read() == "one\n"
  desk.write("> ")
  desk.tty.set_foreground(search)
  desk.tty.set_mode(:cooked)
  _ = desk.flush()
  expect desk.type_in("B", is_batched: false) == Typed { echo: "\u{7}" }
}

test "a change of mode or a handover drops a sequence between its bytes" {
  var desk = Desk()
  desk.enter("one\r{each("", "two")}\u{1b}[")
  if each(false, true) {
    desk.tty.set_mode(:raw(Raw {}))
    desk.tty.set_mode(:cooked)
  } else {
    desk.hand_on(search)
  }

  desk.enter("B")
  expect desk.tty.half_typed() == "B"
}

test "a byte that finds the output full leaves its sequence as it was" {
  var desk = Desk()
  desk.enter("\u{1b}[")
  while desk.tty.write("x") is :all {}
  expect desk.press(each('B', '1', '\r', 0x1b)) == :full(:output)
  _ = desk.flush()
  expect desk.type_in("B", is_batched: false) == Typed { echo: "\u{7}" }
}

test "an LF after a sequence isn't the rest of an Enter" {
  var desk = Desk()
  expect desk.type_in("\r{each("\u{1b}", down)}\n", is_batched: each(false, true)).refused == []
  for line in ["\n", "\n", "<waiting>"] { expect desk.read() == line }
}
