// A dispatcher takes a booking, cancels a stuck search and answers a menu. The loops in `type_in`
// and `write` are the ones that a program needs around a Tty.

import taxitty { Job, Raw, Tty }

const bookings = Job(1)
const search = Job(2)

// A console, and all that has been sent to its screen.
data Desk { tty: Tty, screen: List<u8> = [] }

fn Desk.update_screen(edit self) {
  var buffer = [u8(0); 256]
  loop {
    count = @tty.take_output(edit buffer)
    if count == 0 { return }
    @screen.extend(buffer[..count])
  }
}

fn Desk.type_in(edit self, keys: [u8]) {
  var rest = keys
  while @tty.press_all(rest) is some(stop) {
    match stop.outcome {
      :full(:output) => {
        @update_screen()
        rest = rest[stop.at..]
        continue
      }
      // The key is dropped, because holding it would also hold up an interrupt that's behind it.
      :full(buffer) => Console.print("a key was refused, as the {buffer.name} is full")
      :interrupted(sent) => Console.print("job {Int(sent.job)} gets the signal {sent.signal.name}")
      :accepted => {}
    }

    rest = rest[stop.at + 1..]
  }
}

fn Desk.write(edit self, text: Str) {
  var rest = text
  while @tty.write(rest) is :full(count) {
    @update_screen()
    rest = rest[count..]
  }
}

fn Desk.read(edit self, job: Job, now: Moment) {
  var buffer = [u8(0); 256]
  news = match @tty.read(job, edit buffer, now) {
    :bytes(count) => "reads: {buffer[..count].utf8_lossy().trim_end()}"
    :end_of_file => "reads an end of file"
    :waiting(none) => "waits"
    :waiting(some(deadline)) => "waits for up to {deadline - now}"
    :timed_out => "times out"
    :background => "is in the background, and can't read"
  }

  Console.print("job {Int(job)} {news}")
}

fn main() {
  var desk = Desk { tty: Tty.new(bookings) }, now = Moment.epoch()

  // Delete is 7f, and Ctrl-W is 17. A message arrives in the middle of the line.
  desk.write("booking> ")
  desk.type_in("Zoë\t12 Hihg\u{7f}\u{7f}gh St\tdocks")
  desk.write("(cab 7 is free)\nbooking> ")
  desk.type_in("\u{17}airport\r")
  desk.read(bookings, now)

  // Ctrl-C is 3.
  desk.tty.set_foreground(search)
  desk.write("searching... ")
  desk.type_in("hello?\u{3}")
  desk.tty.set_foreground(bookings)
  desk.read(search, now)

  // The menu wants two digits, but settles for one after half a second.
  desk.tty.set_mode(:raw(Raw { enough: 2, timeout: 500ms }))
  desk.write("which cab?\n")
  desk.type_in("7")
  desk.read(bookings, now)
  now += 500ms
  desk.read(bookings, now)

  desk.update_screen()
  Console.print("\nThe console's screen:\n{desk.screen.utf8_lossy().trim_end()}")
}
