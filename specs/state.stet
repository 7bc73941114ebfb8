// What each call does to a console, with no buffers or shortcuts. Only claims use this.

import ../taxitty { Job, Mode, Reading }
import ./columns { width_of }
import ./echo { clean_echo, rub_outs, with_returns }
import ./unread { Unread }

pub spec data State {
  line_capacity: Int,
  foreground: Job,
  mode: Mode = :cooked,
  unread: Unread,
  // Where the half-typed line starts on the screen.
  start_column: Int = 0,
  // The bytes that the screen hasn't had yet, oldest first.
  output: List<u8> = [],
  // When the raw read that's waiting will time out.
  deadline: Moment? = none,
}

pub spec fn State.half_typed(self) -> [u8] {
  if @mode is :cooked { @unread.typed } else { [] }
}

spec fn State.line_width(self) -> Int { width_of(@half_typed(), @start_column) }

spec fn State.cursor(self) -> Int { @start_column + @line_width() }

// Four bytes are kept back for an interrupt's echo.
pub spec fn State.output_room(self) -> Int { 32 * @line_capacity + 1024 - 4 - @output.size }

pub spec fn State.in_mode(self, mode: Mode) -> State {
  has_raw_bytes = @mode is :raw(_) and @unread.typed.size > 0
  unread = if mode is :cooked and has_raw_bytes { @unread.after_finishing() } else { @unread }
  start_column = if mode is :raw(_) { @cursor() } else { @start_column }
  State { ..self, mode, unread, start_column, deadline: none }
}

// A job's text has to leave room to rub the half-typed line out, and to echo it again at its
// widest.
pub spec fn State.room_to_write(self) -> Int {
  @output_room() - 3 * @line_width() - 8 * @half_typed().size
}

// `column` is where the text leaves the cursor, which is only tested.
pub spec fn State.after_write(self, text: [u8], column: Int) -> State {
  if text.size == 0 { return self }
  sent = rub_outs(@line_width()) + with_returns(text) + clean_echo(@half_typed(), column)
  State { ..self, start_column: column, output: @output + sent }
}

// A timeout starts when the job first asks.
spec fn State.deadline_at(self, now: Moment) -> Moment? {
  if @deadline is none and @mode is :raw(raw) and raw.timeout is some(timeout) {
    return now + timeout
  }

  @deadline
}

// Whether a read with a buffer of `size` bytes has to wait.
spec fn State.must_wait(self, size: Int, now: Moment) -> Bool {
  if @unread.line_sizes.size > 0 { return false }
  :raw(raw) = @mode else return true
  has_enough = @unread.typed.size >= min(raw.enough, min(size, @unread.capacity))
  is_due = @deadline_at(now) is some(deadline) and now >= deadline
  not has_enough and not is_due
}

// Whether `reading` is the one right answer to that read.
pub spec fn State.is_answer(self, reading: Reading, size: Int, now: Moment) -> Bool {
  if @must_wait(size, now) {
    reading == :waiting(@deadline_at(now))
  } else if @unread.read_size(size) > 0 {
    reading is :bytes(count) and count == @unread.read_size(size)
  } else if @unread.line_sizes.size > 0 {
    reading is :end_of_file
  } else {
    reading is :timed_out
  }
}

pub spec fn State.after_read(self, size: Int, now: Moment) -> State {
  if @must_wait(size, now) { return State { ..self, deadline: @deadline_at(now) } }
  State { ..self, unread: @unread.after_reading(size), deadline: none }
}
