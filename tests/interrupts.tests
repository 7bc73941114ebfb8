import taxitty { Interrupt, Signal, Sizes }
import ./desk { Desk, booking, search }

test "each interrupt key signals whichever job is in the foreground" {
  (key, signal) = each((u8(0x03), Signal.interrupt), (0x1c, :quit), (0x1a, :suspend))
  var desk = Desk()
  expect desk.press(key) == :interrupted(Interrupt { job: booking, signal })
  desk.tty.set_foreground(search)
  expect desk.press(key) == :interrupted(Interrupt { job: search, signal })
}

test "an interrupt throws away unread lines, a partly read one and a half-typed one" {
  var desk = Desk()
  desk.enter("one\ntwo\nthr")
  expect desk.read(1) == "o"
  expect desk.press(0x03) is :interrupted(_)
  expect desk.read() == "<waiting>"
  desk.enter("\u{7f}four\n")
  expect desk.read() == "four\n"
  expect desk.picture() == "one\ntwo\nthr^C\nfour\n|"
}

test "a stuck job can be interrupted when the input is full" {
  var desk = Desk(Sizes { line: 2, input: 3 })
  desk.enter("ab\n")
  expect desk.press('c') == :full(:input)
  expect desk.press(0x03) == :interrupted(Interrupt { job: booking, signal: :interrupt })
  desk.enter("cd\n")
}

test "an interrupt works when the output is full, and says when it couldn't be shown" {
  var desk = Desk()
  expect desk.tty.write("x".repeat(20_000)) is :full(_)
  expect desk.press('a') == :full(:output)
  expect desk.press(0x03) == :interrupted(Interrupt { job: booking, signal: :interrupt })
  expect desk.press(0x1c)
    == :interrupted(Interrupt { job: booking, signal: :quit, is_echo_lost: true })
  expect desk.picture().ends_with("x^C\n|")
}
