// What each key does. The bindings are the usual ones on Unix.

pub type Action = insert | enter | end_input | erase(Extent) | signal(Signal)
pub type Extent = character | word | line
pub type Signal = interrupt | quit | suspend

pub table action(key: u8) -> Action {
  '\r' or '\n' => :enter
  0x04         => :end_input           // Ctrl-D
  0x7f or 0x08 => :erase(:character)   // Delete, or Ctrl-H
  0x17         => :erase(:word)        // Ctrl-W
  0x15         => :erase(:line)        // Ctrl-U
  0x03         => :signal(:interrupt)  // Ctrl-C
  0x1c         => :signal(:quit)       // Ctrl-\
  0x1a         => :signal(:suspend)    // Ctrl-Z
  _            => :insert
}

// The keys that stand for themselves in every mode, and take one column each.
pub fn is_plain(key: u8) -> Bool { key is ' '..='~' }

pub const plain = ascii_set_where(is_plain)
