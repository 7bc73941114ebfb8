// Which end of a job's text is an unfinished control sequence. Only claims use this.

// Whether `byte` leaves the screen inside a sequence, if `before` did.
pub spec fn carries_on(before: u8, byte: u8) -> Bool {
  byte == 0x1b or (before == 0x1b and byte == '[') or (before != 0x1b and byte is 0x20..=0x3f)
}

// Whether a sequence begins at `start`, and the screen is inside one from there to the text's end.
pub spec fn is_unfinished(text: [u8], start: Int) -> Bool {
  0 <= start < text.size
    and text[start] == 0x1b
    and every at in start + 1..text.size { carries_on(text[at - 1], text[at]) }
}

// The first such place from `from` on, or else the text's end.
pub spec fn unfinished_from(text: [u8], from: Int) -> Int {
  require 0 <= from <= text.size
  decreases text.size - from
  claim from <= result <= text.size and every at in result..text.size { text[at] != '\n' }

  if from == text.size or is_unfinished(text, from) {
    from
  } else {
    unfinished_from(text, from + 1)
  }
}

// How much of a text is sent at once. Up to 64 bytes wait for the next write.
pub spec fn ready_size(text: [u8]) -> Int {
  claim max(text.size - 64, 0) <= result <= text.size

  unfinished_from(text, max(text.size - 64, 0))
}

// What's sent never leaves the screen inside a sequence, where it would swallow the echo, unless
// more than 64 bytes would have had to wait. And nothing else is kept from it.
pub proof fn echo_is_never_swallowed(text: [u8], start: Int) {
  spec size = ready_size(text)
  claim if is_unfinished(text[..size], start) { text.size - start > 64 }
  claim size == text.size or is_unfinished(text, size)
}
