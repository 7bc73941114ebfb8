import taxitty { Raw, Sizes }
import ./desk { Desk, Typed, booking, home, left, rub_out, search, up }

test "a handover takes the half-typed line off the screen" {
  is_batched = each(false, true)
  var desk = Desk()
  desk.write("cab> ")
  _ = desk.shows_after("cancel {left}{left}", is_batched)
  desk.hand_on(search)
  expect desk.picture() == "cab> |"
  expect desk.shows_after("7\r", is_batched) == "cab> 7\n|"
  expect desk.tty.foreground == search and desk.read() == "7\n"
}

test "after a handover, Up only rings the bell until another line is entered" {
  is_batched = each(false, true)
  var desk = Desk()
  _ = desk.shows_after("PIN 4929\r", is_batched)
  desk.hand_on(search)
  expect desk.type_in("\n{up}", is_batched) == Typed { echo: "\u{7}" }
  expect desk.picture() == "PIN 4929\n|" and desk.read() == "<waiting>"
  expect desk.shows_after("7\r{up}", is_batched) == "PIN 4929\n7\n7|"
}

test "a plain change of foreground keeps the unread input, the half-typed line and Up's line" {
  is_batched = each(false, true)
  var desk = Desk()
  _ = desk.shows_after("PIN 4929\rcancel", is_batched)
  desk.tty.set_foreground(search)
  expect desk.picture() == "PIN 4929\ncancel|" and desk.read() == "PIN 4929\n"
  expect desk.shows_after(up, is_batched) == "PIN 4929\nPIN 4929|"
}

test "what had been passed on stays on the screen, and the next job gets none of it" {
  var desk = Desk()
  desk.enter("12\u{4} High")
  desk.tty.set_mode(:raw(Raw {}))
  desk.enter("4929")
  desk.hand_on(each(booking, search))
  expect desk.tty.mode is :cooked and desk.read() == "<waiting>"
  expect desk.shows_after("\u{15}\tx", is_batched: false) == "12 High x|"
}

test "a handover that finds the output full changes nothing, and a drained one has room" {
  var desk = Desk(Sizes { line: 64, input: 128 })
  desk.enter("7\r" + "\t".repeat(64) + each("", home))
  while desk.press('x') == :full(:line) {}
  expect desk.tty.hand_on(search) == :output_full
  expect desk.tty.foreground == booking and desk.tty.half_typed().size == 64
  expect desk.read() == "7\n"
  _ = desk.flush()
  expect desk.tty.hand_on(search) == :done
  expect desk.picture() == "7\n|"
}

test "a handover drops a line that's partly read, and a sequence that has begun" {
  is_batched = each(false, true)
  var desk = Desk()
  _ = desk.shows_after("cab 7\r12\u{1b}[", is_batched)
  expect desk.read(3) == "cab"
  expect desk.tty.hand_on(search) == :done and desk.flush() == rub_out.repeat(2)
  expect desk.type_in("A\r", is_batched) == Typed { echo: "A\r\n" }
  for line in ["A\n", "<waiting>"] { expect desk.read(256) == line }
}

test "a handover ends the refusal of a character" {
  is_batched = each(false, true)
  var desk = Desk(Sizes { line: 4 })
  expect desk.type_in(['a', 'b', 0xe6], is_batched)
    == Typed { echo: "ab\u{7}", refused: [(0xe6, :line)] }

  expect desk.tty.hand_on(search) == :done and desk.flush() == rub_out.repeat(2)
  expect desk.type_in([0x9d, '\r'], is_batched) == Typed { echo: "?\r\n" }
  expect desk.read_bytes() == [0x9d, 0x0a]
}

test "a handover ends a raw read, even for the job that's reading" {
  raw = Raw { enough: 4, timeout: 100ms }
  var desk = Desk()
  desk.tty.set_mode(:raw(raw))
  expect desk.read(256) == "<waiting 100 ms>"
  expect desk.type_in("49", is_batched: each(false, true)) == Typed {}
  expect desk.tty.hand_on(booking) == :done
  desk.now += 60ms
  expect desk.read(256) == "<waiting>"
  desk.tty.set_mode(:raw(raw))
  expect desk.read(256) == "<waiting 100 ms>"
  desk.now += 100ms
  expect desk.read(256) == "<timed out>" and desk.flush() == ""
}
