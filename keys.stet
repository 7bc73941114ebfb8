// What each key does. The bindings are the usual ones on Unix.

import masks

pub type Action = insert | enter | end_input | erase(Extent) | signal(Signal)
pub type Extent = character | word | line
pub type Motion = left | right | word_left | word_right | home | end
pub type Signal = interrupt | quit | suspend

pub table action(key: u8) -> Action {
  '\r' or '\n' => :enter
  0x04         => :end_input           // Ctrl-D
  0x7f or 0x08 => :erase(:character)   // Delete, or Ctrl-H
  0x17         => :erase(:word)        // Ctrl-W
  0x15         => :erase(:line)        // Ctrl-U
  0x03         => :signal(:interrupt)  // Ctrl-C
  0x1c         => :signal(:quit)       // Ctrl-\
  0x1a         => :signal(:suspend)    // Ctrl-Z
  _            => :insert
}

// How many bytes a key announces, if it starts a UTF-8 character. Any other key stands alone.
pub table character_size(key: u8) -> u8 {
  0xc2..=0xdf => 2
  0xe0..=0xef => 3
  0xf0..=0xf4 => 4
  _           => 1
}

// Whether a key can be the next byte of the UTF-8 character that starts with these.
pub fn continues(character: [u8], key: u8) -> Bool {
  match character {
    [0xe0] => key is 0xa0..=0xbf
    [0xed] => key is 0x80..=0x9f
    [0xf0] => key is 0x90..=0xbf
    [0xf4] => key is 0x80..=0x8f
    else => key is 0x80..=0xbf
  }
}

// The keys that stand for themselves in every mode, and take one column each. They run from
// space to ~, and this form of the test takes one comparison, even in a vector.
pub inline fn is_plain(key: u8) -> Bool {
  claim result == (key is ' '..='~')

  i8.wrap(key +% 1) > 0x20
}

pub const plain = ascii_set_where(is_plain)

pub const signals = ascii_set_where(key => action(key) is :signal(_))

// A batch is looked at and copied this many keys at a time.
pub const block_size = 16

// Returns how many keys at the start of a block are plain.
pub inline fn plain_count(block: [u8]) -> Size {
  require block.size == block_size
  claim result <= block_size and every at in 0..result { block[at] is ' '..='~' }
  claim result == block_size or block[result] is not ' '..='~'

  others = masks.bitmask_x16(i => not is_plain(block[i]))
  (u32(others) | (1 << block_size)).trailing_zeros()
}
