// A console as the tests use it.

import taxitty { Buffer, Job, Outcome, Sizes, Tty }
import ./screen { Screen }

pub const booking = Job(1)
pub const search = Job(2)

pub const left = "\u{1b}[D"
pub const right = "\u{1b}[C"
pub const word_left = "\u{1b}[1;5D"
pub const word_right = "\u{1b}[1;5C"
pub const home = "\u{1b}[H"
pub const end = "\u{1b}[F"
pub const forward_delete = "\u{1b}[3~"
pub const up = "\u{1b}[A"

// This one isn't bound, so it always just rings the bell.
pub const down = "\u{1b}[B"

pub const rub_out = "\u{8} \u{8}"

pub data Desk { tty: Tty, screen: Screen = Screen {}, now: Moment = Moment.epoch() }

pub fn Desk.new(sizes: Sizes = Sizes {}) -> Desk { Desk { tty: Tty.new(booking, sizes) } }

pub fn Desk.press(edit self, key: u8) -> Outcome { @tty.press(key) }

// Types keys that all have to be accepted.
pub fn Desk.enter(edit self, keys: [u8]) {
  for key in keys { expect @press(key) == :accepted }
}

// What the screen was sent for some keys, and which of them were refused.
pub data Typed { echo: Text = "", refused: List<(u8, Buffer)> = [] }

// Types keys singly or in batches, and collects the output after each call.
pub fn Desk.type_in(edit self, keys: [u8], is_batched: Bool) -> Typed {
  var typed = Typed {}, at = 0
  while at < keys.size {
    var outcome = Outcome.accepted
    if not is_batched {
      outcome = @press(keys[at])
    } else if @tty.press_all(keys[at..]) is some(stop) {
      (at, outcome) = (at + stop.at, stop.outcome)
    } else {
      at = keys.size - 1
    }

    if outcome is :full(buffer) { typed.refused.push((keys[at], buffer)) }
    typed.echo.add(@flush())
    at += 1
  }

  typed
}

// Types keys that all have to be accepted, and returns the picture.
pub fn Desk.shows_after(edit self, keys: [u8], is_batched: Bool) -> Text {
  expect @type_in(keys, is_batched).refused == []
  @picture()
}

pub fn Desk.write(edit self, text: Str) { expect @tty.write(text) == :all }

// Writes text that all has to be taken, and returns what the screen is sent.
pub fn Desk.sent_for(edit self, text: Str) -> Text {
  @write(text)
  @flush()
}

// Writes text of any length, and collects the output whenever it's full.
pub fn Desk.write_in_pieces(edit self, text: Str) {
  var rest = text
  while @tty.write(rest) is :full(count) {
    _ = @flush()
    rest = rest[count..]
  }
}

// Hands the console on, as README.md shows.
pub fn Desk.hand_on(edit self, next: Job) {
  while @tty.hand_on(next) is :output_full { expect not @flush().is_empty() }
}

// Returns what the foreground job reads, or in angle brackets why it got nothing.
pub fn Desk.read(edit self, size: Size = 4096) -> Text {
  var buffer = List.filled(size, u8(0))
  match @tty.read(@tty.foreground, edit buffer, @now) {
    :bytes(count) => buffer[..count].utf8_lossy()
    :end_of_file => "<end of file>"
    :waiting(none) => "<waiting>"
    :waiting(some(deadline)) => "<waiting {(deadline - @now).ms()} ms>"
    :timed_out => "<timed out>"
    :background => "<background>"
  }
}

// Returns the bytes that the foreground job reads, which needn't be text.
pub fn Desk.read_bytes(edit self) -> List<u8> {
  var buffer = [u8(0); 256]
  :bytes(count) = @tty.read(@tty.foreground, edit buffer, @now) else return []
  copy buffer[..count]
}

// Sends the waiting output to the screen, and returns it.
pub fn Desk.flush(edit self) -> Text {
  var buffer = [u8(0); 61], sent = List<u8>()
  loop {
    count = @tty.take_output(edit buffer)
    if count == 0 { break }
    sent.extend(buffer[..count])
  }

  text = sent.into_text() else panic("the output is always UTF-8")
  @screen.show(text)
  text
}

// Returns what's on the screen, with a | at the cursor.
pub fn Desk.picture(edit self) -> Text {
  _ = @flush()
  @screen.picture()
}
