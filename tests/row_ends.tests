// Characters of several bytes, in a line that nearly fills its row.

import ./desk { Desk, booking, up }

const tanaka = "14:30 Mrs Tanaka, two bags, from the Grand Hotel to the airport, gate 128"

test "a booking that just fills its row is whole, typed or brought back" {
  is_batched = each(false, true)
  line = tanaka + each("東", "xé", "x€", "🚕")
  var desk = Desk()
  desk.screen.last_column = 79
  desk.write("cab> ")
  _ = desk.shows_after("{line}\r", is_batched)
  desk.write("cab> ")
  expect desk.shows_after(up, is_batched).replace("|", "") == "cab> {line}\ncab> {line}"
}

test "bytes that turn out not to make a character are each shown as a ?" {
  is_batched = each(false, true)
  var desk = Desk(), buffer = [u8(0); 64]
  expect desk.shows_after(['a', 0xe6, 0x9d, 'b'], is_batched) == "a??b|"
  expect desk.shows_after([0xe6, '\r'], is_batched) == "a??b?\n|"
  expect desk.tty.read(booking, edit buffer, desk.now) == :bytes(6)
  expect buffer[..6] == [0x61, 0xe6, 0x9d, 0x62, 0xe6, 0x0a]
  expect desk.shows_after(['a', 0xe6, 0x9d, 0x7f], is_batched) == "a??b?\na?|"
}
