// Characters of several bytes, while only some of those have arrived.

import taxitty { Raw, Sizes }
import ./desk { Desk, Typed, booking, home, left, rub_out, search }

test "bytes that turn out not to make a character are each shown as a ?" {
  is_batched = each(false, true)
  var desk = Desk(), buffer = [u8(0); 64]
  expect desk.shows_after(['a', 0xe6, 0x9d, 'b'], is_batched) == "a??b|"
  expect desk.shows_after([0xe6, '\r'], is_batched) == "a??b?\n|"
  expect desk.tty.read(booking, edit buffer, desk.now) == :bytes(6)
  expect buffer[..6] == [0x61, 0xe6, 0x9d, 0x62, 0xe6, 0x0a]
  expect desk.shows_after(['a', 0xe6, 0x9d, 0x7f], is_batched) == "a??b?\na?|"
}

// Types two bytes of 東 inside a line, and then some other keys.
fn after_two_bytes(keys: [u8]) -> Text {
  var desk = Desk()
  _ = desk.type_in(concat(["abc\tz{left.repeat(4)}", [0xe6, 0x9d], keys]), is_batched: false)
  desk.picture()
}

test after_two_bytes {
  []       => "a|bc     z"
  [0xb1]   => "a東|bc   z"
  [0xe6]   => "a??|bc   z"
  "x"      => "a??x|bc  z"
  "\u{1b}" => "a??|bc   z"
  "\u{7f}" => "a?|bc    z"
  "\r"     => "a??bc   z\n|"
  "\u{3}"  => "a??bc   z^C\n|"
}

test "a change to raw mode shows the bytes that had arrived, and a handover never does" {
  var desk = Desk()
  _ = desk.shows_after(['a', 0xe6, 0x9d], is_batched: false)
  if each(false, true) {
    desk.tty.set_mode(:raw(Raw {}))
    expect desk.flush() == "??"
  } else {
    desk.hand_on(search)
    expect desk.flush() == rub_out
  }
}

test "a collected output has room for any key after half a character, in the widest line" {
  var desk = Desk()
  desk.enter("\t".repeat(Sizes {}.line - 8))
  _ = desk.type_in(concat([each("", home), [0xf0, 0x9f, 0x9a]]), is_batched: true)
  expect desk.press(each(0x95, 0xf0, 0x1b, 0x7f, 0x15, '\t', '\r')) == :accepted
}

test "a character stays unshown through a write, a change of foreground and a read" {
  is_batched = each(false, true)
  var desk = Desk()
  expect desk.type_in(['a', 0xe6, 0x9d], is_batched) == Typed { echo: "a" }
  expect desk.tty.half_typed() == [0x61, 0xe6, 0x9d] and desk.tty.cursor() == 3
  expect desk.sent_for("cab 7 is free\n") == "{rub_out}cab 7 is free\r\na"
  desk.tty.set_foreground(search)
  expect desk.read(256) == "<waiting>"
  expect desk.type_in([0xb1], is_batched) == Typed { echo: "東" }
  desk.enter("\r")
  expect desk.read(256) == "a東\n"
}

test "a key that's refused for a full line still shows the bytes that had arrived" {
  is_batched = each(false, true)
  var desk = Desk(Sizes { line: 4 })
  _ = desk.shows_after(['a', 0xe6, 0x9d], is_batched)
  expect desk.type_in([0xc3], is_batched) == Typed { echo: "??\u{7}", refused: [(0xc3, :line)] }
  expect desk.type_in([0xa9], is_batched) == Typed { echo: "\u{7}", refused: [(0xa9, :line)] }
  desk.enter("\r")
  expect desk.read_bytes() == [0x61, 0xe6, 0x9d, 0x0a]
}
