// Times several loads, each of one kind of input, and checks that every booking reaches its job.

import taxitty { Job, Raw, Tty }

const console_count = 300
const keystrokes = 50_000_000

// What's typed on each console, over and over, and what its job should read each time.
data Load { name: Text, keys: Text, expected: Text, is_raw: Bool = false }

const corrected = "Mrs Okafor\t12 Hihg\u{7f}\u{7f}gh St\tto the docks\u{17}airport\t18:40\r"

const loads: List<Load> = [
  Load {
    name: "bookings",
    keys: corrected,
    expected: "Mrs Okafor\t12 High St\tto the airport\t18:40\n",
  },
  Load {
    name: "accents",
    keys: "Zoë Müller\t東京タワー🚕\u{7f}\r",
    expected: "Zoë Müller\t東京タワー\n",
  },
  Load { name: "512 tabs erased", keys: "{"\t".repeat(512)}\u{15}ok\r", expected: "ok\n" },
  Load { name: "raw", keys: corrected, expected: corrected, is_raw: true },
]

data WrongDelivery { load: Text }

// The consoles take turns a key at a time, which is the hardest order for the cache.
fn type_keys(edit consoles: [Tty], load: Load, edit screen: [u8]) {
  for key in load.keys.bytes {
    for edit tty in consoles {
      if tty.press(key) is not :accepted { fail WrongDelivery { load: load.name } }
      _ = tty.take_output(edit screen)
    }
  }
}

fn type_batches(edit consoles: [Tty], load: Load, edit screen: [u8]) {
  for edit tty in consoles {
    if tty.press_all(load.keys) is not none { fail WrongDelivery { load: load.name } }
    _ = tty.take_output(edit screen)
  }
}

fn run(load: Load, is_batched: Bool) {
  var consoles = List.filled_by(console_count, number => Tty.new(Job(number)))
  if load.is_raw {
    for edit tty in consoles { tty.set_mode(:raw(Raw { enough: 8, timeout: 50ms })) }
  }

  var buffer = List.filled(32_768, u8(0)), typed = 0, now = Moment.epoch()
  start = Clock.monotonic()
  while typed < keystrokes {
    if is_batched {
      type_batches(edit consoles, load, edit buffer)
    } else {
      type_keys(edit consoles, load, edit buffer)
    }

    for number, edit tty in consoles {
      reading = tty.read(Job(number), edit buffer, now)
      if not (reading is :bytes(count) and buffer[..count] == load.expected) {
        fail WrongDelivery { load: load.name }
      }
    }

    typed += load.keys.size * console_count
    now += 1s
  }

  way = if is_batched { "in batches" } else { "a key at a time" }
  Console.print("{load.name}, {way}: {(Clock.monotonic() - start).ms()} ms")
}

fn main() {
  Console.print("{keystrokes.with_commas()} keystrokes on {console_count} consoles")
  for load in loads {
    run(load, is_batched: false)
    run(load, is_batched: true)
  }
}
