// What the random sessions draw their keys and modes from.

import random { Rng }
import taxitty { Mode, Raw }

pub fn pick<T: Copy>(edit rng: Rng, choices: [T]) -> T { choices[rng.below(choices.size)] }

// These are short, so that several fit a small line, and none of them ends it.
pub const texts: List<Text> = [
  "a",
  "cab",
  " ",
  "\t",
  "é",
  "東",
  "🚕",
  "\u{301}",
  "\u{9b}",
  "\u{1b}",
  "\u{1d}",
]

// There are few of these, so that they often meet as a € or an accent.
pub const stray_bytes: List<u8> = [0xe2, 0x82, 0xac, 0xcc, 0x81, 0xff]

pub const editing_keys: List<u8> = [0x7f, 0x7f, 0x7f, 0x08, 0x17, 0x17, 0x15, '\r', '\n', 0x04]
pub const interrupt_keys: List<u8> = [0x03, 0x1c, 0x1a]

// What follows the ESC of each key, then of some that aren't bound, and of some that are cut short.
const sequences: List<Text> = [
  "[D", "[D", "[D", "[C", "[C", "[1;5D", "[1;5C", "[H", "[1~", "[F", "[4~", "[3~", "[3~", "[A",
  "[A", "[B", "[1;5A", "[15~", "[1;2D", "[3;5~", "[", "[1;", "O",
]

pub fn any_sequence(edit rng: Rng) -> List<u8> { concat(["\u{1b}", pick(edit rng, sequences)]) }

pub fn any_mode(edit rng: Rng) -> Mode {
  if rng.chance(0.6) { return :cooked }
  timeouts = [0s, 1ms, 2ms, 3ms, Duration.from_ms(1 << 60)]
  :raw(Raw {
    enough: pick(edit rng, [1, 3, 10, 50, (1 << 32) - 1]),
    timeout: if rng.chance(0.3) { none } else { pick(edit rng, timeouts) },
    passes_interrupts: rng.chance(0.3),
  })
}
