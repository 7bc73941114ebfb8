// Key sequences, with all their bytes kept. Only claims use this.

import ../sequence { Command }

// The unfinished sequence after one more key, which is empty if the key isn't part of one.
pub spec fn extended(sequence: [u8], key: u8) -> [u8] {
  if key == 0x1b { return [key] }
  continues = if sequence.size == 1 { key == '[' } else { sequence.size > 1 and key is 0x20..=0x3f }
  if continues { sequence + [key] } else { [] }
}

// What a sequence asks for, if `key` ends it. The bindings are written again here, so that a slip
// in sequence.stet isn't in the claims too.
pub spec fn command_of(sequence: [u8], key: u8) -> Command? {
  if sequence.size < 2 or key is not 0x40..=0x7e { return none }
  match (sequence[2..], key) {
    ([], 'D') => :move(:left)
    ([], 'C') => :move(:right)
    (['1', ';', '5'], 'D') => :move(:word_left)
    (['1', ';', '5'], 'C') => :move(:word_right)
    ([], 'H') | (['1'], '~') => :move(:home)
    ([], 'F') | (['4'], '~') => :move(:end)
    (['3'], '~') => :erase_ahead
    ([], 'A') => :recall
    else => :unknown
  }
}
