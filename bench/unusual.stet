// Times uses of one console that miss the shortcuts, or that keep a buffer full.

import taxitty { Job, Raw, Sizes, Tty }

const job = Job(1)
const booking = "Mrs Okafor\t12 Hihg\u{7f}\u{7f}gh St\tto the docks\u{17}airport\t18:40\r"

// Prints the time for each step, and the sum of their results, which every build has to agree on.
fn time(name: Str, steps: Int, take tty: Tty, step: fn(edit Tty, edit [u8], Int) -> Int) {
  var console = tty, buffer = List.filled(32_768, u8(0)), sum = 0
  start = Clock.monotonic()
  for number in 0..steps { sum += step(edit console, edit buffer, number) }
  nanoseconds = (Clock.monotonic() - start).micros() * 1000 / steps
  Console.print("{name}: {nanoseconds} ns, sum {sum}")
}

fn read(edit tty: Tty, edit buffer: [u8]) -> Int {
  if tty.read(job, edit buffer, Moment.epoch()) is :bytes(count) { count } else { 0 }
}

fn type_booking(edit tty: Tty, edit buffer: [u8]) -> Int {
  for key in booking.bytes { _ = tty.press(key) }
  tty.take_output(edit buffer) + read(edit tty, edit buffer)
}

fn letter(number: Int) -> u8 { u8('a' + number % 26) }

fn raw_console(filled: Size) -> Tty {
  var tty = Tty.new(job, Sizes { input: 1 << 20 })
  tty.set_mode(:raw(Raw {}))
  _ = tty.press_all("x".repeat(filled))
  tty
}

fn main() {
  time("a new console for one booking", 200_000, Tty.new(job), (edit tty, edit buffer, _) => {
    tty = Tty.new(job)
    type_booking(edit tty, edit buffer)
  })

  time(
    "a booking before any echo is collected",
    500_000,
    Tty.new(job),
    (edit tty, edit buffer, _) => type_booking(edit tty, edit buffer),
  )

  for filled in [0, (1 << 20) - 1] {
    name = "a raw byte read at once, behind {filled} others"
    time(name, 20_000_000, raw_console(filled), (edit tty, edit buffer, number) => {
      _ = tty.press(letter(number))
      read(edit tty, edit buffer[..1])
    })
  }

  time(
    "a key for a screen that's always behind",
    20_000_000,
    Tty.new(job),
    (edit tty, edit buffer, number) => {
      _ = tty.press(if number % 2 == 0 { letter(number) } else { 0x7f })
      tty.take_output(edit buffer[..1])
    },
  )

  time(
    "an empty line for a job that's always behind",
    20_000_000,
    Tty.new(job),
    (edit tty, edit buffer, number) => {
      _ = tty.press('\r')
      tty.take_output(edit buffer) + if number > 2000 { read(edit tty, edit buffer) } else { 0 }
    },
  )

  for row in ["cab 7 is free\n", "東京タワーに一台\n"] {
    report = row.repeat(100)
    time("100 rows of {row.trim_end()}", 100_000, Tty.new(job), (edit tty, edit buffer, _) => {
      _ = tty.write(report)
      tty.take_output(edit buffer)
    })
  }
}
