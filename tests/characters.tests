// Characters of several bytes, in a line or an input that's nearly full.

import taxitty { Sizes }
import ./desk { Desk, Typed, booking }

const short_line = Sizes { line: 4, input: 64 }

test "a character that doesn't fit the line is refused whole" {
  is_batched = each(false, true)
  var desk = Desk(short_line)
  expect desk.type_in("Café\r", is_batched)
    == Typed { echo: "Caf\u{7}\u{7}\r\n", refused: [(0xc3, :line), (0xa9, :line)] }

  expect desk.read(64) == "Caf\n"
  expect desk.type_in("Caé\r", is_batched).refused == []
  expect desk.read(64) == "Caé\n"
}

test "a refusal ends at another key, or after as many bytes as the character announced" {
  is_batched = each(false, true)
  var desk = Desk(short_line), buffer = [u8(0); 64]
  expect desk.type_in(['C', 'a', 'f', 0xc3, 'e', '\r'], is_batched).refused == [(0xc3, :line)]
  expect desk.read(64) == "Cafe\n"
  expect desk.type_in(['C', 'a', 'f', 0xc3, 0xa9, 0xa9, '\r'], is_batched)
    == Typed { echo: "Caf\u{7}\u{7}?\r\n", refused: [(0xc3, :line), (0xa9, :line)] }

  expect desk.tty.read(booking, edit buffer, desk.now) == :bytes(5)
  expect buffer[..5] == ['C', 'a', 'f', 0xa9, '\n']
}

test "the rest of a refused character is refused, even once the job has made room" {
  is_batched = each(false, true)
  var desk = Desk(Sizes { line: 8, input: 9 })
  expect desk.type_in(concat(["Main\rab", [0xe6, 0x9d]]), is_batched)
    == Typed { echo: "Main\r\nab\u{7}\u{7}", refused: [(0xe6, :input), (0x9d, :input)] }

  expect desk.read(64) == "Main\n"
  expect desk.type_in([0xb1], is_batched) == Typed { echo: "\u{7}", refused: [(0xb1, :input)] }
  expect desk.type_in("東\r", is_batched).refused == []
  expect desk.read(64) == "ab東\n"
}
