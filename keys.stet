// What each key does. The bindings are the usual ones on Unix.

pub type Action = insert | enter | end_input

pub table action(key: u8) -> Action {
  '\r' or '\n' => :enter
  0x04         => :end_input  // Ctrl-D
  _            => :insert
}
