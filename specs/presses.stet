// Lemmas behind the claims on `press`. They keep its proof short enough for a caller's release.

import ./echo { longest_echo }
import ./sequences { command_of }
import ./state { State }

// What every real console satisfies.
pub spec fn is_sound(start: State) -> Bool {
  size = start.half_typed().size
  0 <= start.unshown <= 3
    and 0 <= start.after_cursor <= size - start.unshown
    and max(size, start.last_line.size) <= start.line_capacity
    and (size == 0 or (start.unread.room() > 0 and not start.is_after_cr))
    and start.refusal is not some((:output, _))
}

// The console that a key acts on, once any strays have been shown.
spec fn with_strays_before(start: State, key: u8) -> State {
  gives_up = start.unshown > 0 and not start.continues_character(key)
  if gives_up { start.after_giving_up(key) } else { start }
}

proof fn key_acts_after_strays(start: State, key: u8) {
  require is_sound(start)
  claim start.outcome(key) == :full(:output)
    or (start.outcome(key) == with_strays_before(start, key).outcome_ignoring_strays(key)
      and start.after_strays_and_action(key)
        == with_strays_before(start, key).after_action_or_refusal(key))
}

pub proof fn only_enter_is_remembered(start: State, key: u8) {
  require is_sound(start)

  spec enters = key is '\r' | '\n' and start.outcome(key) is :accepted
  claim start.after_key(key).last_line
    == if enters and start.half_typed().size > 0 { start.half_typed() } else { start.last_line }

  key_acts_after_strays(start, key)
}

pub proof fn drained_output_has_room(start: State, key: u8) {
  require is_sound(start)
  claim if start.output.size == 0 { start.outcome(key) != :full(:output) }

  // Showing any strays still leaves room for the key itself.
  room_is_enough(start.after_giving_up(key), key)
}

proof fn room_is_enough(start: State, key: u8) {
  require is_sound(start)

  spec size = longest_echo + if start.draws_nothing(key) { 0 } else { 32 * start.line_capacity }
  claim if start.output_room() >= size { start.outcome_ignoring_strays(key) != :full(:output) }
}

pub proof fn erase_cuts_line(start: State, key: u8) {
  require is_sound(start)

  spec end = start.after_key(key)
  spec has_text = if key == 0x15 { start.half_typed().size > 0 } else { start.cursor() > 0 }

  // Forward Delete erases ahead of the cursor, so it may find nothing though there's text behind.
  spec erases_ahead = command_of(start.sequence, key) == :erase_ahead
  claim if start.mode is :cooked and start.is_erase(key) and start.outcome(key) is :accepted {
    end.unread.finished == start.unread.finished
      and end.is_cut_from(start)
      and (erases_ahead or not has_text or end.half_typed().size < start.half_typed().size)
  }

  key_acts_after_strays(start, key)
}

pub proof fn text_goes_in_at_cursor(start: State, key: u8) {
  require is_sound(start)

  spec end = start.after_key(key)
  spec is_text =
    key is not '\r' | '\n' | 0x04 and not start.is_erase(key) and not start.is_in_sequence(key)
  claim if start.mode is :cooked and is_text and start.outcome(key) is :accepted {
    end.unread == start.unread.with_typed(start.line_with([key]))
      and end.after_cursor == start.after_cursor
  }

  key_acts_after_strays(start, key)
}

pub proof fn other_keys_keep_input(start: State, key: u8) {
  require is_sound(start)

  spec end = start.after_key(key)
  spec outcome = start.outcome(key)
  claim if outcome is :interrupted(_) {
    end.unread.bytes().size == 0
  } else {
    end.deadline == start.deadline
  }

  claim if outcome is :full(_) { end.unread == start.unread }
  claim if outcome is :accepted and start.is_in_sequence(key) and not start.is_erase(key) {
    if start.is_recall(key) {
      end.unread == start.unread.with_typed(start.last_line) and end.after_cursor == 0
    } else {
      end.unread == start.unread
    }
  }

  key_acts_after_strays(start, key)
}

// A CR makes no difference to any key but its LF.
pub proof fn cr_bears_only_on_lf(start: State, key: u8) {
  spec plain = State { ..start, is_after_cr: false }
  claim start.ends_enter(key) or plain.outcome(key) == start.outcome(key)
  claim start.ends_enter(key)
    or plain.after_strays_and_action(key)
      == State { ..start.after_strays_and_action(key), is_after_cr: false }

  acting_ignores_cr(start, key)
  acting_ignores_cr(start.after_giving_up(key), key)
  prove State { ..start, is_after_cr: false }.stray_echo(key) == start.stray_echo(key)
}

proof fn acting_ignores_cr(start: State, key: u8) {
  spec plain = State { ..start, is_after_cr: false }
  claim start.ends_enter(key)
    or plain.outcome_ignoring_strays(key) == start.outcome_ignoring_strays(key)
  claim start.ends_enter(key)
    or plain.after_action_or_refusal(key)
      == State { ..start.after_action_or_refusal(key), is_after_cr: false }
}
