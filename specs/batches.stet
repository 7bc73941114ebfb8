// What a batch does, which is what its keys do one at a time. Only claims use this.

import ./echo { last_echo, longest_echo }
import ./state { State, signal_of }

// The console after the first `count` keys of a batch.
pub spec fn after_keys(start: State, batch: [u8], count: Int) -> State {
  require 0 <= count <= batch.size
  decreases count
  claim result.mode == start.mode and result.foreground == start.foreground

  if count == 0 {
    start
  } else {
    after_keys(start, batch, count - 1).after_key(batch[count - 1])
  }
}

// Whether each of those keys is accepted in its turn.
pub spec fn accepts(start: State, batch: [u8], count: Int) -> Bool {
  require 0 <= count <= batch.size
  decreases count
  claim if result {
    every at in 0..count { signal_of(batch[at], start.mode) is none }
  }

  if count == 0 { return true }
  accepts(start, batch, count - 1)
    and after_keys(start, batch, count - 1).outcome(batch[count - 1]) is :accepted
}

// Whether the first `count` keys are all accepted, and take the console from `start` to `end`.
pub spec fn leads_to(start: State, batch: [u8], count: Int, end: State) -> Bool {
  0 <= count <= batch.size
    and accepts(start, batch, count)
    and end == after_keys(start, batch, count)
}

// Whether an accepted key goes behind all the others as it is, unless it ends an earlier Enter.
pub spec fn is_passed_on(key: u8, start: State) -> Bool {
  start.mode is :raw(_)
    or (start.appends_text() and key is not '\r' | 0x04 | 0x08 | 0x7f | 0x17 | 0x15 | 0x1b)
}

// The keys without their first, if that's the second half of an Enter.
pub spec fn without_late_lf(keys: [u8], start: State) -> [u8] {
  if keys.size > 0 and start.ends_enter(keys[0]) { keys[1..] } else { keys }
}

pub proof fn text_arrives_in_order(start: State, batch: [u8], count: Int) {
  require 0 <= count <= batch.size, accepts(start, batch, count)
  decreases count
  claim if (every at in 0..count { is_passed_on(batch[at], start) }) {
    end = after_keys(start, batch, count)
    end.unread.bytes() == start.unread.bytes() + without_late_lf(batch[..count], start)
      and (count == 0 or not end.is_after_cr)
      and (not start.appends_text() or end.appends_text())
  }

  if count > 0 { text_arrives_in_order(start, batch, count - 1) }
}

// Each of the keys that move the cursor, byte for byte.
pub spec fn is_move(keys: [u8]) -> Bool {
  keys is [0x1b, '[', 'D' | 'C' | 'H' | 'F']
    | [0x1b, '[', '1' | '4', '~']
    | [0x1b, '[', '1', ';', '5', 'D' | 'C']
}

// No byte of a move changes the input or finds it or the line full, whatever came before the move.
pub proof fn moving_is_harmless(start: State, keys: [u8], count: Int) {
  require start.mode is :cooked, is_move(keys), 0 <= count < keys.size, accepts(start, keys, count)
  decreases count

  spec before = after_keys(start, keys, count)
  claim before.outcome(keys[count]) is :accepted | :full(:output)
  claim before.after_key(keys[count]).unread == start.unread
  claim count == 0 or before.sequence == keys[..count]

  if count > 0 { moving_is_harmless(start, keys, count - 1) }
}

// A batch can be handled a piece at a time.
pub proof fn runs_join(start: State, batch: [u8], at: Int, count: Int) {
  require 0 <= at, 0 <= count, at + count <= batch.size
  decreases count

  spec middle = after_keys(start, batch, at)
  claim after_keys(start, batch, at + count) == after_keys(middle, batch[at..], count)
  claim accepts(start, batch, at + count)
    == (accepts(start, batch, at) and accepts(middle, batch[at..], count))

  if count > 0 { runs_join(start, batch, at, count - 1) }
}

// These two are why `press_all` may copy a run of keys at once.
pub proof fn raw_run_is_copied(start: State, batch: [u8], count: Int) {
  require not start.is_after_cr, start.refusal is none
  require start.mode is :raw(_), 0 <= count <= batch.size, count <= start.unread.room()
  require every at in 0..count { signal_of(batch[at], start.mode) is none }
  decreases count
  claim leads_to(start, batch, count, start.after_text(batch[..count], []))

  if count > 0 { raw_run_is_copied(start, batch, count - 1) }
}

pub proof fn plain_run_is_copied(start: State, batch: [u8], count: Int) {
  require start.is_at_rest()
  require start.mode is :cooked, 0 <= count <= batch.size, count < start.unread.room()
  require start.unread.typed.size + count <= start.line_capacity
  require count + longest_echo <= start.output_room()
  require every at in 0..count { batch[at] is ' '..='~' }
  decreases count
  claim leads_to(start, batch, count, start.after_text(batch[..count], batch[..count]))

  if count > 0 { plain_run_is_copied(start, batch, count - 1) }
}

// At the line's end, the screen is sent nothing until a character's last byte, and then all of it.
pub proof fn character_is_sent_whole(start: State, batch: [u8], count: Int) {
  require start.mode is :cooked, start.is_at_rest()
  require batch.size > 0, batch[0] >= 0x80, utf8_whole(batch, 0), 0 <= count <= utf8_width(batch[0])
  require start.unread.typed.size + utf8_width(batch[0]) <= start.line_capacity
  require utf8_width(batch[0]) < start.unread.room()
  require start.output_room() >= longest_echo + 3  // Each unshown byte needs one more.
  decreases count

  spec typed = start.unread.typed
  claim if count < utf8_width(batch[0]) {
    leads_to(start, batch, count, State { ..start.after_text(batch[..count], []), unshown: count })
  } else {
    shown = last_echo(typed + batch[..count], start.start_column, typed.size)
    leads_to(start, batch, count, start.after_text(batch[..count], shown))
  }

  if count > 0 { character_is_sent_whole(start, batch, count - 1) }
}
