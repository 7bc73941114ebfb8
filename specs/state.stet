// What each call does to a console, with no buffers or shortcuts. Only claims use this.

import ../keys { Extent }
import ../taxitty { Buffer, Interrupt, Job, Mode, Outcome, Reading, Signal }
import ./columns { kept_size, width_of }
import ./echo { clean_echo, column_after, last_echo, rub_outs, with_returns }
import ./unread { Unread }

pub spec data State {
  line_capacity: Int,
  foreground: Job,
  mode: Mode = :cooked,
  unread: Unread,
  // Where the half-typed line starts on the screen.
  start_column: Int = 0,
  // The bytes that the screen hasn't had yet, oldest first.
  output: List<u8> = [],
  // When the raw read that's waiting will time out.
  deadline: Moment? = none,
  // Whether the last key that wasn't refused was a CR in cooked mode.
  is_after_cr: Bool = false,
  // The report on a character that's being refused, and how many of its bytes may still come.
  refusal: (Buffer, Int)? = none,
}

// Whether the next byte may be the rest of an Enter, or of a character that was refused.
pub spec fn State.is_mid_key(self) -> Bool { @is_after_cr or @refusal is not none }

pub spec fn State.half_typed(self) -> [u8] {
  if @mode is :cooked { @unread.typed } else { [] }
}

spec fn State.line_width(self) -> Int { width_of(@half_typed(), @start_column) }

spec fn State.cursor(self) -> Int { @start_column + @line_width() }

// Four bytes are kept back for an interrupt's echo.
pub spec fn State.output_room(self) -> Int { 32 * @line_capacity + 1024 - 4 - @output.size }

pub spec fn State.in_mode(self, mode: Mode) -> State {
  if mode == @mode { return self }
  has_raw_bytes = @mode is :raw(_) and @unread.typed.size > 0
  unread = if mode is :cooked and has_raw_bytes { @unread.after_finishing() } else { @unread }
  start_column = if mode is :raw(_) { @cursor() } else { @start_column }
  State { ..self, mode, unread, start_column, deadline: none, refusal: none }
}

pub spec fn State.with_foreground(self, job: Job) -> State {
  if job == @foreground { self } else { State { ..self, foreground: job, deadline: none } }
}

pub spec fn State.after_canceling(self) -> State { State { ..self, deadline: none } }

// The screen takes the oldest output, as much as fits in a buffer of `size` bytes.
pub spec fn State.after_collecting(self, size: Size) -> State {
  State { ..self, output: @output[min(size, @output.size)..] }
}

// A job's text has to leave room to rub the half-typed line out, and to echo it again at its
// widest.
pub spec fn State.room_to_write(self) -> Int {
  @output_room() - 3 * @line_width() - 8 * @half_typed().size
}

pub spec fn State.after_write(self, text: [u8]) -> State {
  if text.size == 0 { return self }
  column = column_after(text, @start_column)
  sent = rub_outs(@line_width()) + with_returns(text) + clean_echo(@half_typed(), column)
  State { ..self, start_column: column, output: @output + sent }
}

// A timeout starts when the job first asks.
spec fn State.deadline_at(self, now: Moment) -> Moment? {
  if @deadline is none and @mode is :raw(raw) and raw.timeout is some(timeout) {
    return now + timeout
  }

  @deadline
}

// Whether a read with a buffer of `size` bytes has to wait.
spec fn State.must_wait(self, size: Int, now: Moment) -> Bool {
  if @unread.line_sizes.size > 0 { return false }
  :raw(raw) = @mode else return true
  has_enough = @unread.typed.size >= min(raw.enough, min(size, @unread.capacity))
  is_due = @deadline_at(now) is some(deadline) and now >= deadline
  not has_enough and not is_due
}

// Whether `reading` is the one right answer to that read.
pub spec fn State.is_answer(self, reading: Reading, size: Int, now: Moment) -> Bool {
  if @must_wait(size, now) {
    reading == :waiting(@deadline_at(now))
  } else if @unread.read_size(size) > 0 {
    reading is :bytes(count) and count == @unread.read_size(size)
  } else if @unread.line_sizes.size > 0 {
    reading is :end_of_file
  } else {
    reading is :timed_out
  }
}

pub spec fn State.after_read(self, size: Int, now: Moment) -> State {
  if @must_wait(size, now) { return State { ..self, deadline: @deadline_at(now) } }
  State { ..self, unread: @unread.after_reading(size), deadline: none }
}

// The bindings are written again here, so that a slip in keys.stet isn't in the claims too.
pub spec fn signal_of(key: u8, mode: Mode) -> Signal? {
  match key {
    _ if mode is :raw(raw) and raw.passes_interrupts => none
    0x03 => :interrupt
    0x1c => :quit
    0x1a => :suspend
    else => none
  }
}

spec fn extent_of(key: u8) -> Extent? {
  match key {
    0x08 | 0x7f => :character
    0x17 => :word
    0x15 => :line
    else => none
  }
}

// Whether a key is the second half of an Enter.
pub spec fn State.ends_enter(self, key: u8) -> Bool { key == '\n' and @is_after_cr }

// What becomes of a key.
pub spec fn State.outcome(self, key: u8) -> Outcome {
  if @ends_enter(key) { return :accepted }
  if signal_of(key, @mode) is some(signal) {
    is_echo_lost = @mode is :cooked and @output_room() < 0
    return :interrupted(Interrupt { job: @foreground, signal, is_echo_lost })
  }

  if @mode is :raw(_) { return @if_input_holds(1) }

  // Every key needs room for the longest echo that a byte of text can have.
  if @output_room() < 13 { return :full(:output) }
  if extent_of(key) is some(extent) {
    return if @output_room() < 3 * @erased_width(extent) { :full(:output) } else { :accepted }
  }

  if key is '\r' | '\n' | 0x04 { return @if_input_holds(1) }
  if @refusal is some((buffer, _)) and key is 0x80..=0xbf { return :full(buffer) }

  // The input has to hold the whole character, and then a newline.
  size = announced_size(key)
  if @unread.typed.size + size > @line_capacity { :full(:line) } else { @if_input_holds(size + 1) }
}

spec fn announced_size(key: u8) -> Int {
  if key is 0xc2..=0xf4 { utf8_width(key) } else { 1 }
}

spec fn State.if_input_holds(self, size: Int) -> Outcome {
  if @unread.room() >= size { :accepted } else { :full(:input) }
}

pub spec fn State.after_key(self, key: u8) -> State {
  claim result.mode == @mode and result.foreground == @foreground

  is_cr = key == '\r' and @mode is :cooked
  is_after_cr = if @outcome(key) is :full(_) { @is_after_cr } else { is_cr }
  State { ..@after_handling(key), is_after_cr, refusal: @refusal_after(key) }
}

spec fn State.refusal_after(self, key: u8) -> (Buffer, Int)? {
  :full(buffer) = @outcome(key) else return none
  if buffer is :output { return @refusal }
  due = if @refusal is some((_, left)) and key is 0x80..=0xbf { left } else { announced_size(key) }
  if @mode is :cooked and due > 1 { (buffer, due - 1) } else { none }
}

// All that a key does, apart from how it bears on the next one.
pub spec fn State.after_handling(self, key: u8) -> State {
  match @outcome(key) {
    :accepted => @after_accepting(key)
    :interrupted(_) => @after_interrupt(key)
    :full(:output) => self
    :full(_) => if @mode is :cooked { State { ..self, output: @output + [0x07] } } else { self }
  }
}

spec fn State.after_accepting(self, key: u8) -> State {
  if @ends_enter(key) { return self }
  if @mode is :raw(_) { return State { ..self, unread: @unread.after_typing([key]) } }
  if extent_of(key) is some(extent) { return @after_erasing(extent) }
  match key {
    '\r' | '\n' => {
      unread = @unread.after_typing(['\n']).after_finishing()
      State { ..self, unread, start_column: 0, output: @output + ['\r', '\n'] }
    }
    0x04 => State { ..self, unread: @unread.after_finishing(), start_column: @cursor() }
    else => @after_text([key], last_echo(@unread.typed + [key], @start_column))
  }
}

pub spec fn State.after_text(self, text: [u8], shown: [u8]) -> State {
  State { ..self, unread: @unread.after_typing(text), output: @output + shown }
}

spec fn State.surviving_text(self, extent: Extent) -> [u8] {
  @unread.typed[..kept_size(@unread.typed, @start_column, extent)]
}

// Erasing backs up to where the surviving text would end, if nothing else had been typed.
spec fn State.erased_width(self, extent: Extent) -> Int {
  @line_width() - width_of(@surviving_text(extent), @start_column)
}

spec fn State.after_erasing(self, extent: Extent) -> State {
  unread = @unread.with_typed(@surviving_text(extent))
  State { ..self, unread, output: @output + rub_outs(@erased_width(extent)) }
}

spec fn State.after_interrupt(self, key: u8) -> State {
  flushed = State { ..self, unread: Unread { capacity: @unread.capacity }, deadline: none }
  if @mode is :raw(_) { return flushed }
  if @output_room() < 0 { return State { ..flushed, start_column: @cursor() } }
  State { ..flushed, start_column: 0, output: @output + ['^', key +% 64, '\r', '\n'] }
}
