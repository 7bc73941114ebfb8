// Consoles whose Enter key sends CR LF.

import taxitty { Raw }
import ./desk { Desk, Typed }

test "CR LF enters one line" {
  keys = "12 High St\r\n7 Mill Rd\r\n"
  var desk = Desk()
  expect desk.type_in(keys, is_batched: each(false, true)) == Typed { echo: keys }
  expect desk.read(64) == "12 High St\n"
  expect desk.read(64) == "7 Mill Rd\n"
  expect desk.read(64) == "<waiting>"
}

test "every other CR or LF ends a line of its own" {
  var desk = Desk()
  expect desk.type_in("a\r\r\n\nb\n\r", is_batched: each(false, true))
    == Typed { echo: "a\r\n\r\n\r\nb\r\n\r\n" }

  for line in ["a\n", "\n", "\n", "b\n", "\n", "<waiting>"] { expect desk.read(64) == line }
}

test "a booking's LF doesn't get among a card's digits, and the card's own CR LF does" {
  is_batched = each(false, true)
  var desk = Desk()
  expect desk.type_in("12 High St\r", is_batched) == Typed { echo: "12 High St\r\n" }
  expect desk.read(64) == "12 High St\n"
  desk.tty.set_mode(:raw(Raw { enough: 4 }))
  expect desk.type_in("\n4929\r\n", is_batched) == Typed {}
  expect desk.read(64) == "4929\r\n"
}
