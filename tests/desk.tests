// A console as the tests use it.

import taxitty { Job, Outcome, Sizes, Tty }

pub const booking = Job(1)
pub const search = Job(2)

pub data Desk { tty: Tty }

pub fn Desk.new(sizes: Sizes = Sizes {}) -> Desk { Desk { tty: Tty.new(booking, sizes) } }

pub fn Desk.press(edit self, key: u8) -> Outcome { @tty.press(key) }

// Types keys that all have to be accepted.
pub fn Desk.enter(edit self, keys: [u8]) {
  for key in keys { expect @press(key) == :accepted }
}

// Returns what the foreground job reads, or in angle brackets why it got nothing.
pub fn Desk.read(edit self, size: Size = 4096) -> Text {
  var buffer = List.filled(size, u8(0))
  match @tty.read(@tty.foreground, edit buffer) {
    :bytes(count) => buffer[..count].utf8_lossy()
    :end_of_file => "<end of file>"
    :waiting => "<waiting>"
    :background => "<background>"
  }
}
