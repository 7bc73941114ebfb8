// Characters of several bytes, in a line or an input that's nearly full.

import taxitty { Raw, Sizes }
import ./desk { Desk, Typed, booking, search }

const short_line = Sizes { line: 4, input: 64 }

test "a character that doesn't fit the line is refused whole" {
  is_batched = each(false, true)
  var desk = Desk(short_line)
  expect desk.type_in("Café\r", is_batched)
    == Typed { echo: "Caf\u{7}\u{7}\r\n", refused: [(0xc3, :line), (0xa9, :line)] }

  expect desk.read(64) == "Caf\n"
  expect desk.type_in("Caé\r", is_batched).refused == []
  expect desk.read(64) == "Caé\n"
}

test "a refusal ends at another key, or after as many bytes as the character announced" {
  is_batched = each(false, true)
  var desk = Desk(short_line), buffer = [u8(0); 64]
  expect desk.type_in(['C', 'a', 'f', 0xc3, 'e', '\r'], is_batched).refused == [(0xc3, :line)]
  expect desk.read(64) == "Cafe\n"
  expect desk.type_in(['C', 'a', 'f', 0xc3, 0xa9, 0xa9, '\r'], is_batched)
    == Typed { echo: "Caf\u{7}\u{7}?\r\n", refused: [(0xc3, :line), (0xa9, :line)] }

  expect desk.tty.read(booking, edit buffer, desk.now) == :bytes(5)
  expect buffer[..5] == ['C', 'a', 'f', 0xa9, '\n']
}

test "the rest of a refused character is refused, even once the job has made room" {
  is_batched = each(false, true)
  var desk = Desk(Sizes { line: 8, input: 9 })
  expect desk.type_in(concat(["Main\rab", [0xe6, 0x9d]]), is_batched)
    == Typed { echo: "Main\r\nab\u{7}\u{7}", refused: [(0xe6, :input), (0x9d, :input)] }

  expect desk.read(64) == "Main\n"
  expect desk.type_in([0xb1], is_batched) == Typed { echo: "\u{7}", refused: [(0xb1, :input)] }
  expect desk.type_in("東\r", is_batched).refused == []
  expect desk.read(64) == "ab東\n"
}

test "the report names the line if that lacks the room, and else the input" {
  var desk = Desk(Sizes { line: 3, input: 6 })
  desk.enter("abc\n")
  expect desk.type_in("🚕東", is_batched: each(false, true)).refused.map(refused => refused.1)
    == [:line, :line, :line, :line, :input, :input, :input]
}

test "a refusal outlasts a full output, a new foreground and setting cooked mode again" {
  var desk = Desk(Sizes { line: 2, input: 64 })
  expect desk.press(0xe6) == :full(:line)
  desk.tty.set_foreground(search)
  desk.tty.set_mode(:cooked)
  while desk.tty.write("x") is :all {}
  for key in [u8(0x9d), 0xb1, 'a', 0xc3] { expect desk.press(key) == :full(:output) }
  _ = desk.flush()
  expect desk.type_in([0x9d, 0xb1], is_batched: each(false, true))
    == Typed { echo: "\u{7}\u{7}", refused: [(0x9d, :line), (0xb1, :line)] }
}

test "a refusal ends at an erase, an interrupt, the LF of an Enter or a change of mode" {
  var desk = Desk(Sizes { line: 2, input: 64 })
  desk.enter("\r")
  expect desk.press(0xe6) == :full(:line)
  match each(0..4) {
    0 => desk.enter("\u{7f}")
    1 => _ = desk.press(0x03)
    2 => desk.enter("\n")
    else => {
      desk.tty.set_mode(:raw(Raw {}))
      desk.tty.set_mode(:cooked)
    }
  }

  desk.enter([0x9d])
  expect desk.tty.half_typed() == [0x9d]
}

test "raw mode takes each byte that fits" {
  var desk = Desk(Sizes { line: 1, input: 2 })
  desk.tty.set_mode(:raw(Raw {}))
  expect desk.type_in("aéé", is_batched: each(false, true)).refused
    == [(0xa9, :input), (0xc3, :input), (0xa9, :input)]

  expect desk.press(0xc3) == :full(:input)
  expect desk.read(1) == "a"
  desk.enter([0xa9])
  expect desk.read() == "é"
}
