// Sequences, such as colors, that a job splits between its writes.

import taxitty { Interrupt }
import ./desk { Desk, booking, search }

const green = "\u{1b}[32m"

test "a half-typed line is unharmed, wherever a color is split" {
  var desk = Desk(), sent = 0
  desk.write("cab> ")
  _ = desk.shows_after("12 High St", is_batched: each(false, true))
  for at in 1..green.size {
    if each(false, true) { continue }
    desk.write(green[sent..at])
    expect desk.picture() == "cab> 12 High St|"
    sent = at
  }

  desk.write(green[sent..])
  expect desk.flush().ends_with("{green}12 High St")
  expect desk.picture() == "cab> 12 High St|"
  expect desk.shows_after("\u{15}", is_batched: false) == "cab> |"
}

test "keys that are typed between the writes don't finish the sequence, or miss their tab stops" {
  is_batched = each(false, true)
  var desk = Desk()
  desk.write("cab 7 is free\ncab> \u{1b}[")
  expect desk.shows_after("2J Mill Rd", is_batched) == "cab 7 is free\ncab> 2J Mill Rd|"
  desk.write("32m")
  expect desk.picture() == "cab 7 is free\ncab> 2J Mill Rd|"
  expect desk.shows_after("\tx\r", is_batched) == "cab 7 is free\ncab> 2J Mill Rd x\n|"
  expect desk.read() == "2J Mill Rd\tx\n"
}

test "an interrupt or a change of foreground drops the unfinished part" {
  var desk = Desk()
  desk.write("cab> \u{1b}[3")
  _ = desk.shows_after("7", is_batched: each(false, true))
  expect desk.press(0x03) == :interrupted(Interrupt { job: booking, signal: :interrupt })
  desk.write("cab> ")
  expect desk.picture() == "cab> 7^C\ncab> |"
  desk.write("\u{1b}[3")
  desk.tty.set_foreground(search)
  desk.write("map")
  expect desk.picture() == "cab> 7^C\ncab> map|"
}
