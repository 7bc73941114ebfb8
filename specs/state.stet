// What each call does to a console, with no buffers or shortcuts. Only claims use this.

import ../taxitty { Job, Mode, Reading }
import ./unread { Unread }

pub spec data State {
  line_capacity: Int,
  foreground: Job,
  mode: Mode = :cooked,
  unread: Unread,
  // When the raw read that's waiting will time out.
  deadline: Moment? = none,
}

pub spec fn State.half_typed(self) -> [u8] {
  if @mode is :cooked { @unread.typed } else { [] }
}

pub spec fn State.in_mode(self, mode: Mode) -> State {
  has_raw_bytes = @mode is :raw(_) and @unread.typed.size > 0
  unread = if mode is :cooked and has_raw_bytes { @unread.after_finishing() } else { @unread }
  State { ..self, mode, unread, deadline: none }
}

// A timeout starts when the job first asks.
spec fn State.deadline_at(self, now: Moment) -> Moment? {
  if @deadline is none and @mode is :raw(raw) and raw.timeout is some(timeout) {
    return now + timeout
  }

  @deadline
}

// Whether a read with a buffer of `size` bytes has to wait.
spec fn State.must_wait(self, size: Int, now: Moment) -> Bool {
  if @unread.line_sizes.size > 0 { return false }
  :raw(raw) = @mode else return true
  has_enough = @unread.typed.size >= min(raw.enough, min(size, @unread.capacity))
  is_due = @deadline_at(now) is some(deadline) and now >= deadline
  not has_enough and not is_due
}

// Whether `reading` is the one right answer to that read.
pub spec fn State.is_answer(self, reading: Reading, size: Int, now: Moment) -> Bool {
  if @must_wait(size, now) {
    reading == :waiting(@deadline_at(now))
  } else if @unread.read_size(size) > 0 {
    reading is :bytes(count) and count == @unread.read_size(size)
  } else if @unread.line_sizes.size > 0 {
    reading is :end_of_file
  } else {
    reading is :timed_out
  }
}

pub spec fn State.after_read(self, size: Int, now: Moment) -> State {
  if @must_wait(size, now) { return State { ..self, deadline: @deadline_at(now) } }
  State { ..self, unread: @unread.after_reading(size), deadline: none }
}
