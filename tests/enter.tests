// Consoles whose Enter key sends CR LF.

import taxitty { Raw, Sizes }
import ./desk { Desk, Typed }

test "CR LF enters one line" {
  keys = "12 High St\r\n7 Mill Rd\r\n"
  var desk = Desk()
  expect desk.type_in(keys, is_batched: each(false, true)) == Typed { echo: keys }
  expect desk.read(64) == "12 High St\n"
  expect desk.read(64) == "7 Mill Rd\n"
  expect desk.read(64) == "<waiting>"
}

test "every other CR or LF ends a line of its own" {
  var desk = Desk()
  expect desk.type_in("a\r\r\n\nb\n\r", is_batched: each(false, true))
    == Typed { echo: "a\r\n\r\n\r\nb\r\n\r\n" }

  for line in ["a\n", "\n", "\n", "b\n", "\n", "<waiting>"] { expect desk.read(64) == line }
}

test "a booking's LF doesn't get among a card's digits, and the card's own CR LF does" {
  is_batched = each(false, true)
  var desk = Desk()
  expect desk.type_in("12 High St\r", is_batched) == Typed { echo: "12 High St\r\n" }
  expect desk.read(64) == "12 High St\n"
  desk.tty.set_mode(:raw(Raw { enough: 4 }))
  expect desk.type_in("\n4929\r\n", is_batched) == Typed {}
  expect desk.read(64) == "4929\r\n"
}

test "the LF of an Enter gets past a full input, and past keys that were refused" {
  var desk = Desk(Sizes { line: 2, input: 3 })
  expect desk.type_in("ab\rc\r\n\n", is_batched: each(false, true)) == Typed {
    echo: "ab\r\n\u{7}\u{7}\u{7}",
    refused: [('c', :input), ('\r', :input), ('\n', :input)],
  }

  expect desk.read() == "ab\n"
  expect desk.read() == "<waiting>"
}

test "an LF ends a line after any other key, or after a CR that was typed in raw mode" {
  var desk = Desk()
  match each("\r\u{7f}", "\ra\u{7f}", "\r\u{3}", "raw") {
    "raw" => {
      desk.tty.set_mode(:raw(Raw {}))
      desk.enter("\r")
      desk.tty.set_mode(:cooked)
    }
    keys => _ = desk.type_in(keys, is_batched: each(false, true))
  }

  _ = desk.read()
  desk.enter("\n")
  expect desk.read() == "\n"
}
