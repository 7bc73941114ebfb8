import taxitty { Interrupt, Raw, Sizes }
import ./desk { Desk, booking, search }

fn raw_desk(raw: Raw, sizes: Sizes = Sizes {}) -> Desk {
  var desk = Desk(sizes)
  desk.tty.set_mode(:raw(raw))
  desk
}

test "raw bytes wait until there are enough, and aren't edited or echoed" {
  var desk = raw_desk(Raw { enough: 4 })
  desk.enter("a\u{7f}\r")
  desk.now += 1000h
  expect desk.read() == "<waiting>"
  desk.enter("\u{4}\u{15}")
  expect desk.read() == "a\u{7f}\r\u{4}\u{15}"
  expect desk.flush() == ""
}

test "a read ends at its timeout with what has arrived, and the next starts afresh" {
  var desk = raw_desk(Raw { enough: 4, timeout: 100ms })
  expect desk.read() == "<waiting 100 ms>"
  desk.now += 99ms
  desk.enter("ab")
  expect desk.read() == "<waiting 1 ms>"
  desk.now += 1ms
  expect desk.read() == "ab"
  expect desk.read() == "<waiting 100 ms>"
  desk.now += 5s
  expect desk.read() == "<timed out>"
}

test "a read ends at the very microsecond, even if the clock has gone back or is far from 1970" {
  var desk = raw_desk(Raw { enough: 2, timeout: 100ms })
  desk.now += each(-10_000, 0, 10_000) * 365 * 24h
  expect desk.read() == "<waiting 100 ms>"
  desk.now -= 1s
  expect desk.read() == "<waiting 1100 ms>"
  desk.now += 1100ms - 1us
  expect desk.read() == "<waiting 0 ms>"
  desk.now += 1us
  expect desk.read() == "<timed out>"
}

test "the longest timeout doesn't wrap round into the past" {
  var desk = raw_desk(Raw { timeout: Duration.from_ms(Int.max_value()) })
  for _ in 0..3 {
    desk.now += 5000 * 365 * 24h
    expect desk.read().starts_with("<waiting ")
  }

  desk.enter("a")
  expect desk.read() == "a"
}

test "a timeout of zero never waits" {
  var desk = raw_desk(Raw { enough: 4, timeout: 0s })
  expect desk.read() == "<timed out>"
  desk.enter("a")
  expect desk.read() == "a"
}

test "a read doesn't wait for more than the reader or the input can hold" {
  var desk = raw_desk(Raw { enough: 100 }, Sizes { line: 1, input: 3 })
  desk.enter("ab")
  expect desk.read(2) == "ab"
  desk.enter("cde")
  expect desk.press('f') == :full(:input)
  expect desk.read() == "cde"
}

test "a read that was given up doesn't shorten the next one" {
  raw = Raw { enough: 4, timeout: 100ms }
  var desk = raw_desk(raw)
  expect desk.read() == "<waiting 100 ms>"
  desk.now += 60ms
  match each(0..6) {
    0 => desk.tty.cancel_read()
    1 => desk.tty.set_foreground(search)
    2 => desk.tty.set_mode(:raw(Raw { ..raw, enough: 5 }))
    3 => desk.tty.set_mode(:raw(Raw { ..raw, passes_interrupts: true }))
    4 => {
      desk.tty.set_mode(:cooked)
      desk.tty.set_mode(:raw(raw))
    }
    else => _ = desk.press(0x03)
  }

  expect desk.read() == "<waiting 100 ms>"
}

test "a read times out even if its caller sets the same mode and foreground before each try" {
  raw = Raw { enough: 4, timeout: 100ms }
  var desk = raw_desk(raw)
  for (time, answer) in [
    (0ms, "<waiting 100 ms>"),
    (60ms, "<waiting 40 ms>"),
    (100ms, "<timed out>"),
  ] {
    desk.now = Moment.epoch() + time
    desk.tty.set_mode(:raw(raw))
    desk.tty.set_foreground(booking)
    expect desk.read(64) == answer
  }
}

test "interrupt keys work in raw mode, unless the job asks for them as bytes" {
  var desk = raw_desk(Raw {})
  desk.enter("a")
  expect desk.press(0x03) == :interrupted(Interrupt { job: booking, signal: :interrupt })
  desk.tty.set_mode(:raw(Raw { passes_interrupts: true }))
  desk.enter("\u{3}")
  expect desk.read() == "\u{3}" and desk.flush() == ""
}

test "a half-typed line becomes raw bytes, behind the finished lines" {
  var desk = Desk()
  desk.enter("one\n\u{4}tw")
  desk.tty.set_mode(:raw(Raw { enough: 3 }))
  expect desk.read() == "one\n"
  expect desk.read() == "<end of file>"
  expect desk.read() == "<waiting>"
  desk.enter("o")
  expect desk.read() == "two"
}

test "unread raw bytes become a finished line, which is never shown or erased" {
  var desk = raw_desk(Raw { enough: 9 })
  desk.enter("pin")
  desk.tty.set_mode(:cooked)
  desk.enter("\u{15}ok\n")
  expect desk.read() == "pin"
  expect desk.read() == "ok\n"
  expect desk.picture() == "ok\n|"
}
