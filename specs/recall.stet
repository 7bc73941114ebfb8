// Rules about what Up brings back, which hold whatever keys and calls come before it. Only claims
// use this.

import ./batches { accepts, after_keys }
import ./echo { clean_echo, clearing }
import ./pauses { Call, after_calls }
import ./state { State }

const up: [u8; 3] = [0x1b, '[', 'A']

pub spec type Event = key(u8) | call(Call)

pub spec fn after_event(start: State, event: Event) -> State {
  match event {
    :key(key) => start.after_key(key)
    :call(call) => after_calls(start, [call])
  }
}

pub spec fn after_events(start: State, events: [Event]) -> State {
  decreases events.size

  last = events.last() else return start
  after_event(after_events(start, events[..events.size - 1]), last)
}

// Whether a key is an Enter that passes on some text.
pub spec fn enters_text(before: State, key: u8) -> Bool {
  is_enter = key is '\r' | '\n' and not before.ends_enter(key)
  is_enter and before.outcome(key) is :accepted and before.half_typed().size > 0
}

// The last text that Enter passed on during these events, looking back as far as a handover.
pub spec fn last_entered(start: State, events: [Event]) -> List<u8>? {
  decreases events.size

  last = try events.last()
  if last is :call(:hand_on(_)) { return none }
  before = after_events(start, events[..events.size - 1])
  if last is :key(key) and enters_text(before, key) { return before.half_typed() }
  last_entered(start, events[..events.size - 1])
}

// Up brings back just that line. It clears the half-typed one, and echoes what typing would. Like
// any key, it first shows the bytes of a character that it cuts short.
pub proof fn up_brings_back_last_entered(start: State, events: [Event]) {
  spec before = after_events(start, events)
  spec after = after_keys(before, up, 3)
  spec cleared = clearing(before.half_typed(), before.start_column, 0, before.cursor())
  spec strays = if before.unshown > 0 { before.stray_echo(0x1b) } else { [] }
  spec is_accepted = before.mode is :cooked and accepts(before, up, 3)
  claim if is_accepted and last_entered(start, events) is some(line) {
    after.half_typed() == line
      and after.cursor() == line.size
      and after.output
        == before.output + strays + cleared + clean_echo(line, before.start_column, 0)
  }

  last_entered_is_remembered(start, events)
  sequence_starts(after_events(start, events))
}

proof fn sequence_starts(start: State) {
  spec shown = if start.unshown > 0 { start.after_giving_up(0x1b) } else { start }
  spec ready = State { ..shown, is_after_cr: false, refusal: none }
  claim if start.mode is :cooked and accepts(start, up, 2) {
    after_keys(start, up, 1) == State { ..ready, sequence: [0x1b] }
      and after_keys(start, up, 2) == State { ..ready, sequence: [0x1b, '['] }
  }
}

spec fn has_handover(events: [Event]) -> Bool {
  decreases events.size

  last = events.last() else return false
  last is :call(:hand_on(_)) or has_handover(events[..events.size - 1])
}

// Nothing else is ever remembered, and nothing from before a handover.
pub proof fn last_entered_is_remembered(start: State, events: [Event]) {
  decreases events.size

  spec earlier = if not has_handover(events) { start.last_line } else { [] }
  claim after_events(start, events).last_line == (last_entered(start, events) else earlier)
  claim if last_entered(start, events) is some(line) { line.size > 0 }

  if events.size > 0 { last_entered_is_remembered(start, events[..events.size - 1]) }
}

// Whatever is typed in raw mode, none of it is remembered, or left in a line that Enter could pass
// on later.
pub proof fn raw_mode_leaves_nothing_for_up(start: State, events: [Event]) {
  require start.mode is :raw(_)
  require every event in events { event is not :call(:set_mode(:cooked) | :hand_on(_)) }
  decreases events.size

  spec end = after_events(start, events)
  spec cooked = end.in_mode(:cooked)
  claim end.mode is :raw(_)
    and cooked.last_line == start.last_line
    and cooked.half_typed().size == 0

  if events.size > 0 {
    raw_mode_leaves_nothing_for_up(start, events[..events.size - 1])
  }
}
