// Times editing a huge line and bringing it back, and checks that the job reads just what's left.

import taxitty { Job, Sizes, Tty }

const job = Job(1)
const line_size = 1 << 22

data Refused { step: Text }
data WrongDelivery {}

// Sends keys `count` times. The output is collected after each, which has to leave room enough.
fn step(name: Str, edit tty: Tty, keys: Str, count: Int) {
  var screen = [u8(0); 4096], sent = 0
  start = Clock.monotonic()
  for _ in 0..count {
    if tty.press_all(keys) is not none { fail Refused { step: name } }
    loop {
      size = tty.take_output(edit screen)
      if size == 0 { break }
      sent += size
    }
  }

  Console.print("{name}: {(Clock.monotonic() - start).ms()} ms, {sent.with_commas()} bytes sent")
}

fn check_delivery(edit tty: Tty, line: Str) {
  var buffer = List.filled(line_size + 1, u8(0))
  :bytes(count) = tty.read(job, edit buffer, Moment.epoch()) else fail WrongDelivery {}
  if buffer[..count] != line { fail WrongDelivery {} }
}

fn main() {
  var tty = Tty.new(job, Sizes { line: line_size, input: line_size + 1 })
  tabs = line_size - 1
  step("a line of tabs", edit tty, "\t", tabs)
  step("Left through it", edit tty, "\u{1b}[D", tabs)
  step("Right through it", edit tty, "\u{1b}[C", tabs)
  step("a sequence of 100 MB", edit tty, "\u{1b}[{";".repeat(100_000_000)}D", 1)
  step("Home", edit tty, "\u{1b}[H", 1)
  step("a letter at its start", edit tty, "x", 1)
  step("Forward Delete", edit tty, "\u{1b}[3~", 1)
  if tty.write("cab 7 is free\n") is not :all { fail Refused { step: "a message" } }
  step("collecting a message", edit tty, "", 1)
  step("Enter", edit tty, "\r", 1)
  check_delivery(edit tty, "x{"\t".repeat(tabs - 1)}\n")

  step("Up, a tab that fills the line, and Enter", edit tty, "\u{1b}[A\t\r", 1)
  check_delivery(edit tty, "x{"\t".repeat(tabs)}\n")
  step("Up", edit tty, "\u{1b}[A", 1)
  step("Up over a full line", edit tty, "\u{1b}[A", 1)
  step("Enter again", edit tty, "\r", 1)
  check_delivery(edit tty, "x{"\t".repeat(tabs)}\n")
}
