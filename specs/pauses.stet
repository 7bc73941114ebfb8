// Rules about keys that send several bytes. Any other calls may come between those bytes, and the
// rules hold whatever they are. Only claims use this.

import ../taxitty { Job, Mode }
import ./state { State }

// A call that changes a console, other than typing.
pub spec type Call =
  | read(Size, Moment)
  | cancel_read
  | write(List<u8>)
  | take_output(Size)
  | set_mode(Mode)
  | set_foreground(Job)
  | hand_on(Job)

pub spec fn after_calls(start: State, calls: [Call]) -> State {
  decreases calls.size
  claim result.is_after_cr == start.is_after_cr
  claim if (every call in calls { call is not :hand_on(_) }) { result.last_line == start.last_line }

  last = calls.last() else return start
  before = after_calls(start, calls[..calls.size - 1])
  match last {
    :read(size, now) => before.after_read(size, now)
    :cancel_read => before.after_canceling()
    :write(text) => before.after_write(text)
    :take_output(size) => before.after_collecting(size)
    :set_mode(mode) => before.in_mode(mode)
    :set_foreground(job) => before.with_foreground(job)
    :hand_on(job) => before.handed_on(job)
  }
}

// Once a CR has entered a line, its LF is never refused, shown or read.
pub proof fn cr_lf_is_one_key(start: State, calls: [Call]) {
  require start.mode is :cooked, start.outcome('\r') is :accepted

  spec before = after_calls(start.after_key('\r'), calls)
  spec after = before.after_key('\n')
  claim before.outcome('\n') is :accepted
  claim after.unread == before.unread and after.output == before.output
}

// The console after the first `count` keys, each with a pause after it. It's none if a pause ends
// the line, or if a key finds the output full. That changes nothing, and the caller tries again.
pub spec fn after_slow_keys(start: State, keys: [u8], pauses: [List<Call>], count: Int) -> State? {
  require 0 <= count <= keys.size, pauses.size == keys.size
  decreases count

  if count == 0 { return start }
  before = try after_slow_keys(start, keys, pauses, count - 1)
  if before.outcome(keys[count - 1]) == :full(:output) { return none }
  if not keeps_line(pauses[count - 1]) { return none }
  after_calls(before.after_key(keys[count - 1]), pauses[count - 1])
}

pub spec fn keeps_line(calls: [Call]) -> Bool {
  every call in calls { call is not :set_mode(:raw(_)) | :hand_on(_) }
}

// However full the line and the input are, a line gets all of a character or none of it.
pub proof fn character_is_never_split(start: State, character: [u8], pauses: [List<Call>]) {
  require start.mode is :cooked, character.size > 1, pauses.size == character.size
  require utf8_whole(character, 0), utf8_width(character[0]) == character.size
  require 0 <= start.after_cursor <= start.unread.typed.size
  claim if after_slow_keys(start, character, pauses, character.size) is some(end) {
    end.half_typed() == start.half_typed() or end.half_typed() == start.line_with(character)
  }

  first_byte_decides(start, character, pauses, character.size)
}

// Part way through a character, either the rest has room, or the rest is going to be refused.
proof fn first_byte_decides(start: State, character: [u8], pauses: [List<Call>], count: Int) {
  require start.mode is :cooked, character.size > 1, pauses.size == character.size
  require utf8_whole(character, 0), utf8_width(character[0]) == character.size
  require 0 <= start.after_cursor <= start.unread.typed.size
  require 0 < count <= character.size
  decreases count

  spec left = character.size - count
  claim if after_slow_keys(start, character, pauses, count) is some(end) {
    end.mode is :cooked
      and if start.outcome(character[0]) is :full(buffer) {
        end.unread.typed == start.unread.typed and (left == 0 or end.refusal == (buffer, left))
      } else {
        end.unread.typed == start.line_with(character[..count])
          and end.after_cursor == start.after_cursor
          and end.refusal is none
          and end.unread.typed.size + left <= end.line_capacity
          and end.unread.room() > left
      }
  }

  if count > 1 { first_byte_decides(start, character, pauses, count - 1) }
  if after_slow_keys(start, character, pauses, count - 1) is some(before) {
    pause_keeps_line(before.after_key(character[count - 1]), pauses[count - 1])
  }
}

proof fn pause_keeps_line(start: State, calls: [Call]) {
  decreases calls.size

  spec end = after_calls(start, calls)
  claim if start.mode is :cooked and keeps_line(calls) {
    end.mode is :cooked
      and end.unread.typed == start.unread.typed
      and end.refusal == start.refusal
      and end.after_cursor == start.after_cursor
      and end.line_capacity == start.line_capacity
      and (start.unread.room() <= 0 or end.unread.room() >= start.unread.room())
  }

  if calls.size > 0 { pause_keeps_line(start, calls[..calls.size - 1]) }
}
