// Sequences, such as colors, that a job splits between its writes.

import taxitty { Interrupt, Raw, Sizes }
import ./desk { Desk, booking, home, search }

const green = "\u{1b}[32m"

test "a half-typed line is unharmed, wherever a color is split" {
  var desk = Desk(), sent = 0
  desk.write("cab> ")
  _ = desk.shows_after("12 High St", is_batched: each(false, true))
  for at in 1..green.size {
    if each(false, true) { continue }
    desk.write(green[sent..at])
    expect desk.picture() == "cab> 12 High St|"
    sent = at
  }

  desk.write(green[sent..])
  expect desk.flush().ends_with("{green}12 High St")
  expect desk.picture() == "cab> 12 High St|"
  expect desk.shows_after("\u{15}", is_batched: false) == "cab> |"
}

test "keys that are typed between the writes don't finish the sequence, or miss their tab stops" {
  is_batched = each(false, true)
  var desk = Desk()
  desk.write("cab 7 is free\ncab> \u{1b}[")
  expect desk.shows_after("2J Mill Rd", is_batched) == "cab 7 is free\ncab> 2J Mill Rd|"
  desk.write("32m")
  expect desk.picture() == "cab 7 is free\ncab> 2J Mill Rd|"
  expect desk.shows_after("\tx\r", is_batched) == "cab 7 is free\ncab> 2J Mill Rd x\n|"
  expect desk.read() == "2J Mill Rd\tx\n"
}

test "an interrupt or a change of foreground drops the unfinished part" {
  var desk = Desk()
  desk.write("cab> \u{1b}[3")
  _ = desk.shows_after("7", is_batched: each(false, true))
  expect desk.press(0x03) == :interrupted(Interrupt { job: booking, signal: :interrupt })
  desk.write("cab> ")
  expect desk.picture() == "cab> 7^C\ncab> |"
  desk.write("\u{1b}[3")
  desk.tty.set_foreground(search)
  desk.write("map")
  expect desk.picture() == "cab> 7^C\ncab> map|"
}

test "it outlasts Enter, a change of mode and setting the same foreground" {
  var desk = Desk()
  desk.write("\u{1b}[3")
  desk.enter("7\r")
  desk.tty.set_mode(:raw(Raw {}))
  desk.tty.set_foreground(booking)
  desk.write("2m")
  expect desk.flush() == "7\r\n{green}"
}

test "it takes no room from a drained output, or from an interrupt, beside the widest line" {
  line = each(1, 16)
  var desk = Desk(Sizes { line, input: 32 })
  desk.write("\u{1b}[" + "0".repeat(62))
  _ = desk.type_in("\t".repeat(line) + each("", home), is_batched: false)
  desk.write("m" + each("\n".repeat(499), "x".repeat(999) + "\n"))
  expect desk.press(0x03) == :interrupted(Interrupt { job: booking, signal: :interrupt })
  expect desk.picture().ends_with("\n{" ".repeat(8 * line)}^C\n|")
}

test "it outlasts a handover to the job that's in the foreground, and no other" {
  var desk = Desk()
  expect desk.sent_for("cab> \u{1b}[3") == "cab> "
  expect desk.tty.hand_on(booking) == :done and desk.flush() == ""
  expect desk.sent_for("2m") == green
  expect desk.sent_for("\u{1b}[3") == ""
  expect desk.tty.hand_on(search) == :done
  expect desk.sent_for("map") == "map"
}

test "an interrupt drops it in raw mode too" {
  var desk = Desk()
  expect desk.sent_for("cab> \u{1b}[3") == "cab> "
  desk.tty.set_mode(:raw(Raw {}))
  outcome = if each(false, true) { desk.tty.press_all([0x03])?.outcome } else { desk.press(0x03) }
  expect outcome == :interrupted(Interrupt { job: booking, signal: :interrupt })
  expect desk.flush() == "" and desk.sent_for("map") == "map"
}

test "64 bytes of a sequence wait, and 65 don't" {
  longest = "\u{1b}[" + "0".repeat(62)
  var desk = Desk()
  expect desk.sent_for(longest) == ""
  expect desk.sent_for("m") == "{longest}m"
  expect desk.sent_for("{longest}0") == "{longest}0"
}
