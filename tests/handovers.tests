import ./desk { Desk, Typed, left, search, up }

test "a handover takes the half-typed line off the screen" {
  is_batched = each(false, true)
  var desk = Desk()
  desk.write("cab> ")
  _ = desk.shows_after("cancel {left}{left}", is_batched)
  desk.hand_on(search)
  expect desk.picture() == "cab> |"
  expect desk.shows_after("7\r", is_batched) == "cab> 7\n|"
  expect desk.tty.foreground == search and desk.read() == "7\n"
}

test "after a handover, Up only rings the bell until another line is entered" {
  is_batched = each(false, true)
  var desk = Desk()
  _ = desk.shows_after("PIN 4929\r", is_batched)
  desk.hand_on(search)
  expect desk.type_in("\n{up}", is_batched) == Typed { echo: "\u{7}" }
  expect desk.picture() == "PIN 4929\n|" and desk.read() == "<waiting>"
  expect desk.shows_after("7\r{up}", is_batched) == "PIN 4929\n7\n7|"
}

test "a plain change of foreground keeps the unread input, the half-typed line and Up's line" {
  is_batched = each(false, true)
  var desk = Desk()
  _ = desk.shows_after("PIN 4929\rcancel", is_batched)
  desk.tty.set_foreground(search)
  expect desk.picture() == "PIN 4929\ncancel|" and desk.read() == "PIN 4929\n"
  expect desk.shows_after(up, is_batched) == "PIN 4929\nPIN 4929|"
}
