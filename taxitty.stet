// A terminal line discipline, which sits between a console and the jobs that read from it.
//
// Make one Tty for each console. It does no input or output and never waits: you pass it keys and
// the simulated time, and it tells you what became of them.
//
// This file has the public types, the Tty, and the calls that set its mode and its job. The other
// calls are in its parts: `press` and `press_all` in tty/pressing.stet, `write` and `take_output`
// in tty/writing.stet, and `read` and `cancel_read` in tty/reading.stet.

pub module

part tty/pressing, tty/between_keys, tty/shortcuts, tty/editing, tty/characters
part tty/writing, tty/reading

// A panic would stop every console in the office, so each index and sum has to be proved safe.
must only panic explicitly

import ./input { Input, Rules }
import ./job_text { next_piece }
import ./keys { Extent, Motion, block_size }
import ./last_line { LastLine }
import ./line { Line, max_echo_size, may_join, placeholder }
import ./output { Output, interrupt_echo_size, one_rub_out, rub_out_size }
import ./screen_row { row_is_too_long, tab_width }
import ./sequence { Command, Sequence }
import ./specs/batches { accepts, without_late_lf, after_keys, is_passed_on, leads_to }
import ./specs/echo as echoes { no_more_rows_fit, with_returns }
import ./specs/presses
import ./specs/state { State, signal_of }
import ./specs/unread { Unread }
import ./unfinished { Unfinished, max_unfinished }

// Identifies a job. The numbers are yours to choose.
pub type Job = distinct Int

pub type Capacity = Int where 1 <= it < 1 << 32

// A console's buffers, in bytes. `line` is the longest line, without its newline. `input` is for
// all that's been typed and not yet read, so it has to hold at least that line and its newline.
pub data Sizes { line: Capacity = 512, input: Capacity = 2048 } where line < input

pub type Mode =
  | cooked    // Keys are echoed and edited, and read a line at a time.
  | raw(Raw)  // Keys are passed along as they are, with no echo.

pub type Timeout = Duration where it >= 0s

// When a raw read ends.
pub data Raw {
  // It ends once this many bytes have arrived, or as many as the reader or the input can hold.
  enough: Capacity = 1,
  // It ends this long after it began, with whatever has arrived. With 0s it never waits.
  timeout: Timeout? = none,
  // Whether the interrupt keys are ordinary bytes.
  passes_interrupts: Bool = false,
}

pub type Buffer =
  | line    // The line has no room for the character. It can still be edited or entered.
  | input   // The job has to read before more can be typed.
  | output  // Call `take_output` until it returns 0, and press the key again.

// :interrupt is Ctrl-C, :quit is Ctrl-\ and :suspend is Ctrl-Z.
pub type Signal = keys.Signal

// A signal for you to deliver. Do so before you change the foreground, which `job` is in now.
pub data Interrupt {
  job: Job,
  signal: Signal,
  // The output was full, so the key wasn't shown. It has had all its other effects.
  is_echo_lost: Bool = false,
}

// What became of a key.
pub type Outcome =
  | accepted
  | full(Buffer)            // The key was refused, and what was typed before it is unharmed.
  | interrupted(Interrupt)  // All unread input has been thrown away.

// The first key of a batch that wasn't simply accepted. The keys after it haven't been looked at.
pub data Stop { at: Size, outcome: Outcome }

// The answer to a read.
pub type Reading =
  | bytes(Size)       // This many bytes, at least one, are at the start of the reader's buffer.
  | end_of_file       // Ctrl-D was pressed on an empty line. Later input can still be read.
  | waiting(Moment?)  // Ask again after the next key or change of mode, or at this time.
  | timed_out         // A raw read's time is up, and nothing has arrived.
  | background        // Only the foreground job may read.

// What became of a job's text.
pub type Written =
  | all
  | full(Size)  // Only this many bytes were taken. Call `take_output`, and then write the rest.

// What became of a handover.
pub type Handover =
  | done
  | output_full  // Nothing has changed. Call `take_output`, and then try again.

// Room in the output that's left for a job's text, even beside the widest line.
const spare_output = 1024

const never_due = Int.max_value()
const always_due = Int.min_value()

// The fields that every key uses are together in one cache line, from the output's last to the
// input's first few. The small ones among them have to fill eight bytes, or the compiler moves them
// to the end.
pub type Tty {
  // How many of the line's bytes are after the cursor. Typing at the line's end leaves this alone.
  after_cursor: Size = 0,
  output: Output,
  pub readonly foreground: Job,
  // These three stand in for the mode in the common cases of `press` and `read`, since a branch on
  // it is hard to predict when many consoles take turns. `due` is the time, in microseconds, from
  // which a read has a deadline to set or to meet.
  due: Int = never_due,
  enough: u32 = 0,
  echo_mask: u8 = 0xff,
  // The last key that wasn't refused was a CR in cooked mode, so an LF would be the rest of it.
  is_after_cr: Bool = false,
  // How many bytes may still come of a character that was refused.
  bytes_to_refuse: u8 = 0,
  // A sequence or a character has begun, or the cursor isn't at the line's end. This stands in for
  // those three fields in the shortcuts, which would otherwise need another cache line. Change them
  // only through tty/between_keys.stet.
  is_editing: Bool = false,
  input: Input,
  line: Line,
  // How many bytes before the cursor are of a character that's still arriving. They're measured as
  // strays, but not shown, since a placeholder in a row's last column can't be rubbed out.
  unshown: Size = 0,
  last_line: LastLine,
  pub readonly mode: Mode = :cooked,
  // When the raw read that's waiting will time out.
  deadline: Moment? = none,
  sequence: Sequence = Sequence.new(),
  // The buffer that the refused character didn't fit.
  refused_by: Buffer = :line,
  // How far the last write could go into the output's reserve. `next_overdraft` explains it.
  overdraft: Size = 0,
  unfinished: Unfinished = Unfinished.new(),
}
  // Whatever stands in for the mode agrees with it.
  claim @input.has_fresh_marks()
  claim match @mode {
    :cooked => @echo_mask == 0xff
      and @enough == 0
      and @input.rules.max_typed == @line.capacity()
      and @input.rules.kept_back == 1
      and @input.rules.enough == @line.capacity() + 1
    :raw(raw) => @echo_mask == 0
      and @enough == raw.enough
      and @input.rules.kept_back == 0
      and @input.rules.enough == raw.enough
  }

  claim if @mode is :raw(raw) and raw.timeout is not none {
    @due == if @deadline is some(deadline) { deadline.micros() } else { always_due }
  } else {
    @due == never_due and @deadline is none
  }

  // A read only starts its timeout once the finished lines have been read.
  claim if @deadline is not none { not @input.has_line() }

  // A half-typed line fits its buffer, and the input has room for its newline.
  claim 0 < @line.capacity() < @input.unread().capacity
  claim if @mode is :cooked and @input.unread().typed.size > 0 {
    @input.unread().typed.size <= @line.capacity() and @input.unread().room() > 0
  }

  // Any line can be remembered, and the one that is fits the line again.
  claim @last_line.capacity() == @line.capacity()

  // Nothing has been typed since that CR, so ignoring an LF never leaves a line unentered.
  claim if @is_after_cr {
    @input.unread().typed.size == 0 and @sequence.bytes.size == 0
  }

  // Only a full line or input refuses a whole character, and only in cooked mode.
  claim if @bytes_to_refuse > 0 { @mode is :cooked and @refused_by is not :output }

  // Once it's been drained, the output has room for any one edit or write, besides its reserve.
  claim @output.capacity == 40 * @line.capacity() + 1024 + 64
  claim @output.reserve == 8 * @line.capacity() + 4 + 64 and @overdraft <= 64

  // The cursor is in the line, and there's always room to show the rest of that.
  claim @unshown <= 3 and @unshown + @after_cursor <= @input.unread().typed.size
  claim if @after_cursor > 0 or @unshown > 0 {
    @output.fits(@output.reserve - @overdraft + @unshown)
  }

  // Only cooked mode has a cursor or sequences, and the shortcuts never miss them.
  claim @is_editing == (@after_cursor > 0 or @sequence.bytes.size > 0 or @unshown > 0)
  claim if @is_editing { @mode is :cooked }

  // However the line was edited, it takes the columns that it would if it had been typed cleanly.
  claim @line.measures(if @mode is :cooked { @input.unread().typed } else { [] })

  claim every pub method except [set_foreground, hand_on] { @foreground == old @foreground }

  // Nothing puts off a read's deadline, short of a new mode or foreground, or the read's end.
  claim every pub method except [press, press_all, read, cancel_read] {
    if @mode == old @mode and @foreground == old @foreground { @deadline == old @deadline }
  }

  // Only typing, a handover and a change of mode move the cursor, or drop a sequence.
  claim every pub method except [press, press_all, hand_on] {
    if @mode == old @mode {
      @state().cursor() == (old @state()).cursor() and @sequence.bytes == old @sequence.bytes
    }
  }

  // Only typing and a handover change what Up brings back.
  claim every pub method except [press, press_all, hand_on] {
    @last_line.text() == old @last_line.text()
  }

  // Only typing, reading and a handover change what the reader will get.
  claim every pub method except [press, press_all, read, hand_on] {
    @pending() == (old self).pending()
  }

// All the bytes that are on their way to the reader, oldest first.
pub spec fn Tty.pending(self) -> [u8] { @input.unread().bytes() }

// The console as specs/state.stet describes it.
spec fn Tty.state(self) -> State {
  State {
    line_capacity: @line.capacity(),
    foreground: @foreground,
    mode: @mode,
    unread: @input.unread(),
    start_column: @line.start_column,
    output: @output.waiting(),
    deadline: @deadline,
    is_after_cr: @is_after_cr,
    refusal: if @bytes_to_refuse > 0 { (@refused_by, Int(@bytes_to_refuse)) } else { none },
    after_cursor: @after_cursor,
    unshown: @unshown,
    sequence: @sequence.bytes,
    last_line: @last_line.text(),
    unfinished: @unfinished.text(),
    overdraft: @overdraft,
  }
}

// Makes a console, and allocates all the memory that it will ever use.
pub fn Tty.new(foreground: Job, sizes: Sizes = Sizes {}) -> Tty {
  claim never panics
  claim result.state()
    == State { line_capacity: sizes.line, foreground, unread: Unread { capacity: sizes.input } }

  // Once it's been drained, the output has room for any one edit or write. The worst case is a line
  // of tabs that has to be rubbed out and drawn again.
  output_size = sizes.line * tab_width * (rub_out_size + 1) + spare_output

  // This much more lets the cursor go back to the line's end, however full the output is, and
  // covers a write's overdraft.
  extra_size = sizes.line * tab_width + max_unfinished

  Tty {
    foreground,
    line: Line.new(sizes.line),
    last_line: LastLine.new(sizes.line),
    input: Input.new(sizes.input, cooked_rules(sizes.line)),
    output: Output.new(output_size + extra_size, reserve: extra_size + interrupt_echo_size),
  }
}

// The input keeps a byte back for the newline, so that a line which has been started can always be
// entered. That also means that what's half typed is never enough to read.
fn cooked_rules(line_size: Size) -> Rules {
  proved require line_size < 1 << 32

  Rules { max_typed: line_size, kept_back: 1, enough: line_size + 1 }
}

// Gives the console to a job, along with whatever has been typed and not read. If the job has it
// already, nothing changes.
pub fn Tty.set_foreground(edit self, job: Job) {
  claim @state() == (old @state()).with_foreground(job)
  claim @foreground == job
  claim never allocates
  claim never panics
  claim terminates

  if job == @foreground { return }
  @foreground = job
  @unfinished.forget()
  @cancel_read()
}

// Gives the console to a job in cooked mode, with nothing left of what was typed before. Unread
// input and Up's line are thrown away, and the half-typed line is taken off the screen.
pub fn Tty.hand_on(edit self, job: Job) -> Handover {
  spec start = old @state()
  claim (result is :done) == start.has_room_to_hand_on()
  claim @state() == if result is :done { start.handed_on(job) } else { start }

  // Neither a read nor Up has anything to give the next job, and a drained output has room.
  claim if result is :done { @pending().size == 0 and @last_line.text().size == 0 }
  claim if start.output.size == 0 { result is :done }
  claim never allocates
  claim never panics except [row_is_too_long]
  claim terminates

  size = @half_typed().size
  if size > 0 {
    if @output.room() < size * tab_width * rub_out_size { return :output_full }
    @remove_unshown()
    cursor = @cursor()
    @set_after_cursor(0)
    @line.clear_from_screen(@input.typed(), 0, cursor, edit @output)
  }

  @input.clear()
  @last_line.forget()
  @drop_sequence_and_refusal()
  @set_mode(:cooked)
  @set_foreground(job)
  :done
}

// Changes the mode, and loses no input. Finished lines are still read first, as lines. A half-typed
// line becomes the first raw bytes. Unread raw bytes become a finished line, with no newline added.
// If the mode and its settings are already set, nothing changes.
pub fn Tty.set_mode(edit self, mode: Mode) {
  claim @state() == (old @state()).in_mode(mode)
  claim never allocates
  claim never panics except [row_is_too_long]
  claim terminates

  if mode == @mode { return }
  @drop_sequence_and_refusal()
  match mode {
    :cooked => {
      if @input.typed_size() > 0 { @input.finish_line() }
      @input.set_rules(cooked_rules(@line.capacity()))
      (@enough, @echo_mask) = (0, 0xff)
    }
    :raw(raw) => {
      if @mode is :cooked {
        if @unshown > 0 { @show_strays() }
        @move_to_end()
        @line.start_after(@input.typed())
      }

      @input.set_rules(Rules { max_typed: u32.max_value(), kept_back: 0, enough: raw.enough })
      (@enough, @echo_mask) = (u32(raw.enough), 0)
    }
  }

  (@mode, @deadline, @due) = (mode, none, first_due(mode))
}

// The line that's being typed, which no job can read yet.
pub fn Tty.half_typed(self) -> [u8] {
  claim never allocates
  claim never panics
  claim result == @state().half_typed()

  if @mode is :cooked { @input.typed() } else { [] }
}

// How many of that line's bytes are before the cursor. The next byte of text goes after them.
pub fn Tty.cursor(self) -> Size {
  claim never allocates
  claim never panics
  claim result == @state().cursor() and result <= @half_typed().size

  @half_typed().size - @after_cursor
}
