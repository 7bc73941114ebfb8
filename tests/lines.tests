import taxitty { Sizes }
import ./desk { Desk, booking, search }

test "a line can be read once it's entered, and only once" {
  var desk = Desk()
  desk.enter("12 High St")
  expect desk.read() == "<waiting>" and desk.tty.half_typed() == "12 High St"
  desk.enter("\r")
  expect desk.read() == "12 High St\n"
  expect desk.read() == "<waiting>"
}

test "a short read leaves the rest of its line, and never runs into the next" {
  var desk = Desk()
  desk.enter("airport\ndocks\n")
  expect desk.read(5) == "airpo"
  expect desk.read(5) == "rt\n"
  expect desk.read() == "docks\n"
}

test "Ctrl-D passes on a line without a newline, and on an empty line is an end of file" {
  var desk = Desk()
  desk.enter("cab\u{4}\u{4}7\n")
  expect desk.read() == "cab"
  expect desk.read() == "<end of file>"
  expect desk.read() == "7\n"
}

test "a background job reads nothing, until it's brought to the foreground" {
  var desk = Desk(), buffer = [u8(0); 8]
  desk.enter("zoo\n")
  expect desk.tty.read(search, edit buffer, desk.now) == :background
  desk.tty.set_foreground(search)
  expect desk.tty.read(booking, edit buffer, desk.now) == :background
  expect desk.read() == "zoo\n"
}

test "a full line refuses more text, and can still be entered" {
  var desk = Desk(Sizes { line: 3, input: 4 })
  desk.enter("abc")
  expect desk.press('d') == :full(:line)
  desk.enter("\n")
  expect desk.read() == "abc\n"
}

test "unread lines fill the input, and reading makes room" {
  var desk = Desk(Sizes { line: 4, input: 6 })
  desk.enter("abc\nd")
  expect desk.press('e') == :full(:input)
  desk.enter("\n")
  expect desk.press('\n') == :full(:input)
  expect desk.read() == "abc\n"
  desk.enter("ef\n")
  expect desk.read() == "d\n"
  expect desk.read() == "ef\n"
}

test "unread ends of file fill the input too" {
  var desk = Desk(Sizes { line: 1, input: 2 })
  desk.enter([4, 4])
  expect desk.press(4) == :full(:input)
  expect desk.press('a') == :full(:input)
}
