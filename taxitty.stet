// A terminal line discipline, which sits between a console and the jobs that read from it.
//
// Make one Tty for each console. It does no input or output and never waits: you pass it keys and
// the simulated time, and it tells you what became of them.

pub module

// A panic would stop every console in the office, so each index and sum has to be proved safe.
must only panic explicitly

import ./input { Input, Rules }
import ./keys { Extent, Motion, block_size }
import ./last_line { LastLine }
import ./line { Line, max_echo_size, may_join, placeholder }
import ./output {
  Output, interrupt_echo_size, next_piece, one_rub_out, row_is_too_long, rub_out_size, tab_width,
}
import ./sequence { Command, Sequence }
import ./specs/batches { accepts, without_late_lf, after_keys, is_passed_on, leads_to }
import ./specs/echo as echoes { no_more_rows_fit, with_returns }
import ./specs/presses
import ./specs/state { State, signal_of }
import ./specs/unread { Unread }
import ./unfinished { Unfinished, max_unfinished }

// Identifies a job. The numbers are yours to choose.
pub type Job = distinct Int

pub type Capacity = Int where 1 <= it < 1 << 32

// A console's buffers, in bytes. `line` is the longest line, without its newline. `input` is for
// all that's been typed and not yet read, so it has to hold at least that line and its newline.
pub data Sizes { line: Capacity = 512, input: Capacity = 2048 } where line < input

pub type Mode =
  | cooked    // Keys are echoed and edited, and read a line at a time.
  | raw(Raw)  // Keys are passed along as they are, with no echo.

pub type Timeout = Duration where it >= 0s

// When a raw read ends.
pub data Raw {
  // It ends once this many bytes have arrived, or as many as the reader or the input can hold.
  enough: Capacity = 1,
  // It ends this long after it began, with whatever has arrived. With 0s it never waits.
  timeout: Timeout? = none,
  // Whether the interrupt keys are ordinary bytes.
  passes_interrupts: Bool = false,
}

pub type Buffer =
  | line    // The line has no room for the character. It can still be edited or entered.
  | input   // The job has to read before more can be typed.
  | output  // Call `take_output` until it returns 0, and press the key again.

// :interrupt is Ctrl-C, :quit is Ctrl-\ and :suspend is Ctrl-Z.
pub type Signal = keys.Signal

// A signal for you to deliver. Do so before you change the foreground, which `job` is in now.
pub data Interrupt {
  job: Job,
  signal: Signal,
  // The output was full, so the key wasn't shown. It has had all its other effects.
  is_echo_lost: Bool = false,
}

// What became of a key.
pub type Outcome =
  | accepted
  | full(Buffer)            // The key was refused, and what was typed before it is unharmed.
  | interrupted(Interrupt)  // All unread input has been thrown away.

// The first key of a batch that wasn't simply accepted. The keys after it haven't been looked at.
pub data Stop { at: Size, outcome: Outcome }

// The answer to a read.
pub type Reading =
  | bytes(Size)       // This many bytes, at least one, are at the start of the reader's buffer.
  | end_of_file       // Ctrl-D was pressed on an empty line. Later input can still be read.
  | waiting(Moment?)  // Ask again after the next key or change of mode, or at this time.
  | timed_out         // A raw read's time is up, and nothing has arrived.
  | background        // Only the foreground job may read.

// What became of a job's text.
pub type Written =
  | all
  | full(Size)  // Only this many bytes were taken. Call `take_output`, and then write the rest.

// What became of a handover.
pub type Handover =
  | done
  | output_full  // Nothing has changed. Call `take_output`, and then try again.

// Room in the output that's left for a job's text, even beside the widest line.
const spare_output = 1024

const never_due = Int.max_value()
const always_due = Int.min_value()

// The fields that every key uses are together in one cache line, from the output's last to the
// input's first few. The small ones among them have to fill eight bytes, or the compiler moves them
// to the end.
pub type Tty {
  // How many of the line's bytes are after the cursor. Typing at the line's end leaves this alone.
  after_cursor: Size = 0,
  output: Output,
  pub readonly foreground: Job,
  // These three stand in for the mode in the common cases of `press` and `read`, since a branch on
  // it is hard to predict when many consoles take turns. `due` is the time, in microseconds, from
  // which a read has a deadline to set or to meet.
  due: Int = never_due,
  enough: u32 = 0,
  echo_mask: u8 = 0xff,
  // The last key that wasn't refused was a CR in cooked mode, so an LF would be the rest of it.
  is_after_cr: Bool = false,
  // How many bytes may still come of a character that was refused.
  bytes_to_refuse: u8 = 0,
  // A sequence or a character has begun, or the cursor isn't at the line's end. This stands in for
  // those three fields in the shortcuts, which would otherwise need another cache line.
  is_editing: Bool = false,
  input: Input,
  line: Line,
  // How many bytes before the cursor are of a character that's still arriving. They're measured as
  // strays, but not shown, since a placeholder in a row's last column can't be rubbed out.
  unshown: Size = 0,
  last_line: LastLine,
  pub readonly mode: Mode = :cooked,
  // When the raw read that's waiting will time out.
  deadline: Moment? = none,
  sequence: Sequence = Sequence.new(),
  // The buffer that the refused character didn't fit.
  refused_by: Buffer = :line,
  // How much of the output's reserve the last write was lent. An interrupt is still shown after it.
  overdraft: Size = 0,
  unfinished: Unfinished = Unfinished.new(),
}
  // Whatever stands in for the mode agrees with it.
  claim @input.has_fresh_marks()
  claim match @mode {
    :cooked => @echo_mask == 0xff
      and @enough == 0
      and @input.rules.max_typed == @line.capacity()
      and @input.rules.kept_back == 1
      and @input.rules.enough == @line.capacity() + 1
    :raw(raw) => @echo_mask == 0
      and @enough == raw.enough
      and @input.rules.kept_back == 0
      and @input.rules.enough == raw.enough
  }

  claim if @mode is :raw(raw) and raw.timeout is not none {
    @due == if @deadline is some(deadline) { deadline.micros() } else { always_due }
  } else {
    @due == never_due and @deadline is none
  }

  // A read only starts its timeout once the finished lines have been read.
  claim if @deadline is not none { not @input.has_line() }

  // A half-typed line fits its buffer, and the input has room for its newline.
  claim 0 < @line.capacity() < @input.unread().capacity
  claim if @mode is :cooked and @input.unread().typed.size > 0 {
    @input.unread().typed.size <= @line.capacity() and @input.unread().room() > 0
  }

  // Any line can be remembered, and the one that is fits the line again.
  claim @last_line.capacity() == @line.capacity()

  // Nothing has been typed since that CR, so ignoring an LF never leaves a line unentered.
  claim if @is_after_cr {
    @input.unread().typed.size == 0 and @sequence.bytes.size == 0
  }

  // Only a full line or input refuses a whole character, and only in cooked mode.
  claim if @bytes_to_refuse > 0 { @mode is :cooked and @refused_by is not :output }

  // Once it's been drained, the output has room for any one edit or write, besides its reserve.
  claim @output.capacity == 40 * @line.capacity() + 1024 + 64
  claim @output.reserve == 8 * @line.capacity() + 4 + 64 and @overdraft <= 64

  // The cursor is in the line, and there's always room to show the rest of that.
  claim @unshown <= 3 and @unshown + @after_cursor <= @input.unread().typed.size
  claim if @after_cursor > 0 or @unshown > 0 {
    @output.fits(@output.reserve - @overdraft + @unshown)
  }

  // Only cooked mode has a cursor or sequences, and the shortcuts never miss them.
  claim if @after_cursor > 0 or @sequence.bytes.size > 0 or @unshown > 0 { @is_editing }
  claim if @is_editing { @mode is :cooked }

  // However the line was edited, it takes the columns that it would if it had been typed cleanly.
  claim @line.measures(if @mode is :cooked { @input.unread().typed } else { [] })

  claim every pub method except [set_foreground, hand_on] { @foreground == old @foreground }

  // Nothing puts off a read's deadline, short of a new mode or foreground, or the read's end.
  claim every pub method except [press, press_all, read, cancel_read] {
    if @mode == old @mode and @foreground == old @foreground { @deadline == old @deadline }
  }

  // Only typing, a handover and a change of mode move the cursor, or drop a sequence.
  claim every pub method except [press, press_all, hand_on] {
    if @mode == old @mode {
      @state().cursor() == (old @state()).cursor() and @sequence.bytes == old @sequence.bytes
    }
  }

  // Only typing and a handover change what Up brings back.
  claim every pub method except [press, press_all, hand_on] {
    @last_line.text() == old @last_line.text()
  }

  // Only typing, reading and a handover change what the reader will get.
  claim every pub method except [press, press_all, read, hand_on] {
    @pending() == (old self).pending()
  }

// All the bytes that are on their way to the reader, oldest first.
pub spec fn Tty.pending(self) -> [u8] { @input.unread().bytes() }

// The console as specs/state.stet describes it.
spec fn Tty.state(self) -> State {
  State {
    line_capacity: @line.capacity(),
    foreground: @foreground,
    mode: @mode,
    unread: @input.unread(),
    start_column: @line.start_column,
    output: @output.waiting(),
    deadline: @deadline,
    is_after_cr: @is_after_cr,
    refusal: if @bytes_to_refuse > 0 { (@refused_by, Int(@bytes_to_refuse)) } else { none },
    after_cursor: @after_cursor,
    unshown: @unshown,
    sequence: @sequence.bytes,
    last_line: @last_line.text(),
    unfinished: @unfinished.text(),
    overdraft: @overdraft,
  }
}

// Makes a console, and allocates all the memory that it will ever use.
pub fn Tty.new(foreground: Job, sizes: Sizes = Sizes {}) -> Tty {
  claim never panics
  claim result.state()
    == State { line_capacity: sizes.line, foreground, unread: Unread { capacity: sizes.input } }

  // Once it's been drained, the output has room for any one edit or write. The worst case is a line
  // of tabs that has to be rubbed out and drawn again.
  output_size = sizes.line * tab_width * (rub_out_size + 1) + spare_output

  // This much more lets the cursor go back to the line's end, however full the output is, and lets
  // a write begin with what the last one left unfinished.
  extra_size = sizes.line * tab_width + max_unfinished

  Tty {
    foreground,
    line: Line.new(sizes.line),
    last_line: LastLine.new(sizes.line),
    input: Input.new(sizes.input, cooked_rules(sizes.line)),
    output: Output.new(output_size + extra_size, reserve: extra_size + interrupt_echo_size),
  }
}

// The input keeps a byte back for the newline, so that a line which has been started can always be
// entered. That also means that what's half typed is never enough to read.
fn cooked_rules(line_size: Size) -> Rules {
  proved require line_size < 1 << 32

  Rules { max_typed: line_size, kept_back: 1, enough: line_size + 1 }
}

// Gives the console to a job, along with whatever has been typed and not read. If the job has it
// already, nothing changes.
pub fn Tty.set_foreground(edit self, job: Job) {
  claim @state() == (old @state()).with_foreground(job)
  claim @foreground == job
  claim never allocates
  claim never panics
  claim terminates

  if job == @foreground { return }
  @foreground = job
  @unfinished.forget()
  @cancel_read()
}

// Gives the console to a job in cooked mode, with nothing left of what was typed before. Unread
// input and Up's line are thrown away, and the half-typed line is taken off the screen.
pub fn Tty.hand_on(edit self, job: Job) -> Handover {
  spec start = old @state()
  claim (result is :done) == start.has_room_to_hand_on()
  claim @state() == if result is :done { start.handed_on(job) } else { start }

  // Neither a read nor Up has anything to give the next job, and a drained output has room.
  claim if result is :done { @pending().size == 0 and @last_line.text().size == 0 }
  claim if start.output.size == 0 { result is :done }
  claim never allocates
  claim never panics except [row_is_too_long]
  claim terminates

  size = @half_typed().size
  if size > 0 {
    if @output.room() < size * tab_width * rub_out_size { return :output_full }
    @remove_unshown()
    @line.clear(@input.typed(), 0, @cursor(), edit @output)
  }

  @input.clear()
  @last_line.forget()
  (@after_cursor, @bytes_to_refuse, @sequence, @is_editing) = (0, 0, Sequence.new(), false)
  @set_mode(:cooked)
  @set_foreground(job)
  :done
}

// Changes the mode, and loses no input. Finished lines are still read first, as lines. A half-typed
// line becomes the first raw bytes. Unread raw bytes become a finished line, with no newline added.
// If the mode and its settings are already set, nothing changes.
pub fn Tty.set_mode(edit self, mode: Mode) {
  claim @state() == (old @state()).in_mode(mode)
  claim never allocates
  claim never panics except [row_is_too_long]
  claim terminates

  if mode == @mode { return }
  match mode {
    :cooked => {
      if @input.typed_size() > 0 { @input.finish_line() }
      @input.set_rules(cooked_rules(@line.capacity()))
      (@enough, @echo_mask) = (0, 0xff)
    }
    :raw(raw) => {
      if @mode is :cooked {
        if @unshown > 0 { @show_strays() }
        @move_to_end()
        @line.forget(@input.typed())
      }

      @input.set_rules(Rules { max_typed: u32.max_value(), kept_back: 0, enough: raw.enough })
      (@enough, @echo_mask) = (u32(raw.enough), 0)
    }
  }

  (@mode, @deadline, @due, @bytes_to_refuse) = (mode, none, first_due(mode), 0)
  (@sequence, @is_editing) = (Sequence.new(), false)
}

// The line that's being typed, which no job can read yet.
pub fn Tty.half_typed(self) -> [u8] {
  claim never allocates
  claim never panics
  claim result == @state().half_typed()

  if @mode is :cooked { @input.typed() } else { [] }
}

// How many of that line's bytes are before the cursor. The next byte of text goes after them.
pub fn Tty.cursor(self) -> Size {
  claim never allocates
  claim never panics
  claim result == @state().cursor() and result <= @half_typed().size

  @half_typed().size - @after_cursor
}

// Handles one byte from the keyboard.
pub inline fn Tty.press(edit self, key: u8) -> Outcome {
  // An interrupt key always signals, however full the buffers are, and no other key does.
  claim (result is :interrupted(_))
    == (key is 0x03 | 0x1c | 0x1a and not (old @mode is :raw(raw) and raw.passes_interrupts))

  claim if result is :interrupted(sent) { sent.job == old @foreground and @pending().size == 0 }
  claim if result is :full(_) { @pending() == (old self).pending() }
  claim if result is not :interrupted(_) { @state().deadline == (old @state()).deadline }

  // An accepted key goes in at the cursor, or in raw mode behind all the others. Only cooked mode's
  // own keys do anything else, and the LF of an Enter is one of those even if the mode has changed.
  spec before = (old self).pending()
  spec start = old @state()
  claim if result is :accepted {
    match key {
      '\n' if (old @state()).is_after_cr => @pending() == before
      _ if old @mode is :raw(_) => @pending() == before + [key]
      '\r' | '\n' => @pending() == before + ['\n']
      0x04 => @pending() == before
      _ if start.is_erase(key) =>
        @input.unread().finished == start.unread.finished and @state().is_cut_from(start)
      _ if start.is_recall(key) => @input.unread().finished == start.unread.finished
        and @half_typed() == start.last_line
        and @cursor() == start.last_line.size
      _ if start.is_in_sequence(key) => @pending() == before
      else => @input.unread().finished == start.unread.finished
        and @half_typed() == start.line_with([key])
        and @cursor() == start.cursor() + 1
    }
  }

  // Only an Enter that passes on some text in cooked mode changes what Up brings back.
  spec enters_text = key is '\r' | '\n' and result is :accepted and start.half_typed().size > 0
  claim @state().last_line == if enters_text { start.half_typed() } else { start.last_line }

  // A full line never holds up a sequence. Nor does a full input, unless Up's line and its newline
  // don't fit behind the unread lines. A full output changes nothing.
  claim if start.is_in_sequence(key) {
    if start.is_recall(key) and start.unread.with_typed([]).room() <= start.last_line.size {
      result is :full(:input | :output)
    } else {
      result is :accepted | :full(:output)
    }
  }

  claim if result == :full(:output) { @state() == start }

  // Nobody gets stuck. Once the output has been collected, it has room for any key, and a line
  // that's been started can be entered or erased.
  claim if (old @state()).output.size == 0 { result != :full(:output) }
  claim if key is '\r' | '\n' | 0x04 | 0x08 | 0x7f | 0x17 | 0x15 and (old @half_typed()).size > 0 {
    is_nothing_behind = key is 0x08 | 0x7f | 0x17 and start.cursor() == 0
    result == :full(:output)
      or (result is :accepted
        and (is_nothing_behind or @half_typed().size < start.half_typed().size))
  }

  // What's typed in raw mode, such as a card's number, is never shown.
  claim if old @mode is :raw(_) { @state().output == (old @state()).output }

  // This gives the exact rules for refusing a key, echoing it and erasing.
  claim result == (old @state()).outcome(key) and @state() == (old @state()).after_key(key)
  claim never allocates
  claim never panics except [row_is_too_long]
  claim terminates

  // Without these, the search is too long for a caller's release to be sure of it.
  proof {
    presses.only_enter_is_remembered(@state(), key)
    presses.drained_output_has_room(@state(), key)
    presses.other_keys_keep_input(@state(), key)
    presses.erase_cuts_line(@state(), key)
    presses.text_goes_in_at_cursor(@state(), key)
  }

  // An empty output has room for any of these echoes.
  if @output.is_empty() and not @is_editing {
    if key == 0x7f {
      if @echo_mask != 0 and @input.pop_plain() {
        proof @line.plain_erase_needs_no_record(old @input.unread().typed)
        @output.hold(one_rub_out)
        @forget_last_key()
        return :accepted
      }
    } else if @input.allows_one() {
      if keys.is_plain(key) {
        @forget_last_key()
        proof if @mode is :cooked { @line.plain_key_needs_no_record(@input.unread().typed, key) }
        @input.push_allowed(key)
        @output.hold(key & @echo_mask)
        return :accepted
      }

      if key == '\t' and @echo_mask != 0 {
        @forget_last_key()
        @output.hold_spaces(@line.add_tab(@input.typed()))
        @input.push_allowed(key)
        return :accepted
      }
    }
  }

  if key >= 0x80 and @accept_high(key) { return :accepted }
  @press_any(key)
}

// Accepts a byte of a character at the line's end, or returns false and does nothing.
fn Tty.accept_high(edit self, key: u8) -> Bool {
  proved require key >= 0x80
  claim if result {
    (old @state()).outcome(key) is :accepted and @state() == (old @state()).after_key(key)
  } else {
    @state() == old @state()
  }

  if @echo_mask == 0 or @is_mid_key() or @after_cursor > 0 or @sequence.is_started() {
    return false
  }

  size = keys.character_size(key)
  if @input.allowed() < size or @output.room() < @unshown + max_echo_size { return false }
  arrived = @input.typed().last_items(@unshown)
  is_part = if @unshown == 0 { size > 1 } else { keys.continues(arrived, key) }
  if is_part { @add_to_character(key) }
  is_part
}

// Whether the next byte may be the rest of an Enter, or of a character that was refused.
inline fn Tty.is_mid_key(self) -> Bool { @is_after_cr or @bytes_to_refuse > 0 }

// The shortcuts know nothing of the key before, or of the cursor.
inline fn Tty.allows_shortcuts(self) -> Bool { not @is_editing and not @is_mid_key() }

// For the shortcuts in `press`, doing this every time is faster than asking `is_mid_key`.
inline fn Tty.forget_last_key(edit self) { (@is_after_cr, @bytes_to_refuse) = (false, 0) }

// Whether a key carries on a character whose first byte was refused.
fn Tty.is_rest_of_refused(self, key: u8) -> Bool { @bytes_to_refuse > 0 and key is 0x80..=0xbf }

// Handles any key, in any state. The shortcuts above only do what this would.
fn Tty.press_any(edit self, key: u8) -> Outcome {
  claim result == (old @state()).outcome(key) and @state() == (old @state()).after_key(key)

  // This keeps the search short enough for a caller's release.
  proof presses.cr_bears_only_on_lf(@state(), key)
  follows_cr = replace(edit @is_after_cr, false)
  outcome: Outcome = if key == '\n' and follows_cr { :accepted } else { @press_in_mode(key) }

  // A refused key doesn't part a CR from its LF, and a full output changes nothing at all.
  if outcome is :full(buffer) {
    @is_after_cr = follows_cr
    if buffer is not :output and @mode is :cooked {
      size = if @is_rest_of_refused(key) { @bytes_to_refuse } else { keys.character_size(key) }
      (@bytes_to_refuse, @refused_by) = (size - 1, buffer)
    }
  } else {
    (@is_after_cr, @bytes_to_refuse) = (key == '\r' and @mode is :cooked, 0)
  }

  if (@is_editing or key == 0x1b) and @mode is :cooked and outcome != :full(:output) {
    @sequence.follow(key)
    @is_editing = @sequence.is_started() or @after_cursor > 0 or @unshown > 0
  }

  outcome
}

fn Tty.press_in_mode(edit self, key: u8) -> Outcome {
  proved require not @is_after_cr
  claim result == (old @state()).outcome(key)
    and @state() == (old @state()).after_strays_and_action(key)
  claim if key == '\r' and result is not :full(_) { @half_typed().size == 0 }

  match @mode {
    :cooked if @unshown > 0 => @press_mid_character(key)
    :cooked => @press_cooked(key)
    :raw(raw) => @press_raw(key, raw)
  }
}

// Presses keys in order, until one is refused or interrupts. Returns none if all were accepted.
// It has the same effect as calling `press` on each, but copies plain text a block at a time.
pub fn Tty.press_all(edit self, batch: [u8]) -> Stop? {
  claim if result is some(stop) and stop.outcome is :interrupted(sent) {
    sent.job == old @foreground
  }

  // The keys up to the stop do just what they would one at a time.
  spec start = old @state()
  claim if result is some(stop) {
    stop.at < batch.size
      and stop.outcome is not :accepted
      and accepts(start, batch, stop.at)
      and stop.outcome == after_keys(start, batch, stop.at).outcome(batch[stop.at])
      and @state() == after_keys(start, batch, stop.at + 1)
  } else {
    leads_to(start, batch, batch.size, @state())
  }

  // It never goes past an interrupt key, and signals if it stops at one.
  claim every at in 0..(result?.at else batch.size) { signal_of(batch[at], start.mode) is none }
  claim if result is some(stop) {
    (stop.outcome is :interrupted(_)) == (signal_of(batch[stop.at], start.mode) is not none)
  }

  // Pasted text with no editing keys arrives once and in order, as far as it fits.
  claim if (every key in batch { is_passed_on(key, start) })
      and not (result is some(stop) and stop.outcome is :interrupted(_)) {
    @pending()
      == (old self).pending() + without_late_lf(batch[..(result?.at else batch.size)], start)
  }

  claim never allocates
  claim never panics except [row_is_too_long]
  claim terminates

  var at = 0
  while at < batch.size {
    invariant leads_to(start, batch, at, @state())

    count = if not @allows_shortcuts() {
      0
    } else if @mode is :raw(raw) {
      @accept_raw(batch[at..], raw)
    } else {
      @accept_cooked(batch[at..])
    }

    proof batches.runs_join(start, batch, at, count)
    at += count
    if at == batch.size { break }
    proof batches.text_arrives_in_order(start, batch, at)
    outcome = @press_any(batch[at])
    if outcome is not :accepted { return Stop { at, outcome } }
    at += 1
  }

  proof batches.text_arrives_in_order(start, batch, at)
  none
}

// Accepts the bytes at the start of `batch` that fit and don't interrupt, and returns how many.
fn Tty.accept_raw(edit self, batch: [u8], raw: Raw) -> Size {
  proved require @mode == :raw(raw), not @is_mid_key()
  claim leads_to(old @state(), batch, result, @state())

  fits = batch.first_items(@input.room())
  count = if raw.passes_interrupts { fits.size } else { fits.find_in_or_end(keys.signals) }
  proof batches.raw_run_is_copied(@state(), batch, count)
  @input.extend(fits[..count])
  count
}

// Accepts the common keys at the start of `batch`, while they're sure to fit, and returns how many.
fn Tty.accept_cooked(edit self, batch: [u8]) -> Size {
  proved require @mode is :cooked, @allows_shortcuts()
  claim leads_to(old @state(), batch, result, @state())

  var at: Size = 0
  while at < batch.size and @input.allows_one() {
    invariant leads_to(old @state(), batch, at, @state()) and @allows_shortcuts()

    // This is room for a block, and then for any one key.
    if @output.room() < block_size + max_echo_size { break }
    if at + block_size < batch.size and @input.allowed() > block_size {
      block = batch[at..at + block_size]
      count = keys.plain_count(block)
      proof @line.plain_keys_need_no_record(@input.unread().typed, block[..count])
      proof batches.plain_run_is_copied(@state(), batch[at..], count)
      proof batches.runs_join(old @state(), batch, at, count)
      prove batch[at..][..count] == block[..count]
      @input.push_block(block, count)
      @output.push_block(block, count)
      at += count
      prove leads_to(old @state(), batch, at, @state())
    }

    if @accept_common(batch[at]) {
      at += 1
    } else {
      size = @accept_character(batch[at..])
      if size == 0 { break }
      proof batches.runs_join(old @state(), batch, at, size)
      at += size
    }
  }

  at
}

// Accepts the character of several bytes that `batch` starts with and returns its size, or else 0.
fn Tty.accept_character(edit self, batch: [u8]) -> Size {
  proved require @mode is :cooked, @allows_shortcuts()
  claim result <= batch.size
  claim leads_to(old @state(), batch, result, @state())

  (_, size) = batch.decode_char(0) else return 0
  if size == 1 or @input.allowed() < size or @output.room() < max_echo_size + 3 { return 0 }
  proof batches.character_is_sent_whole(@state(), batch, size)
  start = @input.typed_size()
  @input.extend(batch[..size])
  text = @input.typed()
  @line.measure(text[..text.size - 1], start)
  @line.echo(text, start, edit @output)
  size
}

// Accepts a common key in cooked mode, or returns false and does nothing.
inline fn Tty.accept_common(edit self, key: u8) -> Bool {
  require @input.allows_one()
  proved require @mode is :cooked, @allows_shortcuts()
  proved require @output.room() >= max_echo_size
  claim if result {
    (old @state()).outcome(key) is :accepted and @state() == (old @state()).after_key(key)
  } else {
    @state() == old @state()
  }

  if key == 0x7f {
    if not @input.pop_plain() { return false }
    proof @line.plain_erase_needs_no_record(old @input.unread().typed)
    @output.rub_out_one()
  } else if key == '\t' {
    @output.push_spaces(@line.add_tab(@input.typed()))
    @input.push_allowed(key)
  } else if keys.is_plain(key) {
    proof @line.plain_key_needs_no_record(@input.unread().typed, key)
    @input.push_allowed(key)
    @output.push(key)
  } else {
    return false
  }

  true
}

fn Tty.press_raw(edit self, key: u8, raw: Raw) -> Outcome {
  proved require @mode == :raw(raw), not @is_after_cr
  claim result == (old @state()).outcome(key)
    and @state() == (old @state()).after_strays_and_action(key)

  if keys.action(key) is :signal(signal) and not raw.passes_interrupts {
    return @interrupt(key, signal)
  }

  if @input.room() == 0 { return :full(:input) }
  @input.push(key)
  :accepted
}

// Handles the key after some unshown bytes. Unless it carries their character on, they're strays.
fn Tty.press_mid_character(edit self, key: u8) -> Outcome {
  proved require @mode is :cooked, not @is_after_cr, @unshown > 0
  claim result == (old @state()).outcome(key)
    and @state() == (old @state()).after_strays_and_action(key)

  has_room = @output.room() >= @mid_character_size()
  if not has_room and keys.action(key) is not :signal(_) { return :full(:output) }
  if keys.continues(@unshown_bytes(), key) { return @insert(key) }

  (count, size) = (@unshown, @output.size())
  @give_up_character(key)
  outcome = @press_cooked(key)

  // A full output changes nothing, so the strays wait to be shown along with the key.
  if outcome == :full(:output) {
    @output.truncate(size)
    (@unshown, @is_editing) = (count, true)
  }

  outcome
}

// The room that it takes to show those bytes, with the rest of the line and then any byte's echo.
fn Tty.mid_character_size(self) -> Int {
  redraw_size = if @after_cursor == 0 { 0 } else { (@unshown + 2 * @after_cursor) * tab_width }
  @unshown + redraw_size + max_echo_size
}

fn Tty.unshown_bytes(self) -> [u8] {
  claim result == @state().unshown_bytes()

  @half_typed()[@cursor() - @unshown..@cursor()]
}

fn Tty.give_up_character(edit self, key: u8) {
  proved require @unshown > 0
  proved require key is 0x03 | 0x1c | 0x1a or @output.room() >= @mid_character_size()
  claim @state() == (old @state()).after_giving_up(key)

  @show_strays()

  // Any other key draws the rest of the line itself, and there may not be room to do that twice.
  if key == 0x1b or @starts_unshown(key) { @draw_from(@cursor()) }
}

// Inside the line, this covers what's after the cursor, which then has to be drawn again.
fn Tty.show_strays(edit self) {
  proved require @unshown > 0
  claim @state() == (old @state()).with_strays_shown()

  @output.repeat(placeholder, @unshown)
  @unshown = 0
}

// Draws the line from `start` on over what's there, which is no wider, and backs up to the cursor.
fn Tty.draw_from(edit self, start: Size) {
  proved require @mode is :cooked, @unshown == 0, start <= @cursor()
  proved require @output.room() >= 8 * (@cursor() - start) + 16 * @after_cursor

  spec before = old @state()
  spec drawn = echoes.redrawing(before.half_typed(), before.start_column, start, before.cursor())
  claim @state() == State { ..before, output: before.output + drawn }

  text = @input.typed()
  cursor = @cursor()
  @line.move(text, start, text.size, edit @output)
  @line.move(text, text.size, cursor, edit @output)
}

fn Tty.press_cooked(edit self, key: u8) -> Outcome {
  proved require @mode is :cooked, not @is_after_cr, @unshown == 0
  claim result == (old @state()).outcome(key)
    and @state() == (old @state()).after_strays_and_action(key)

  has_room = @output.room() >= max_echo_size
  is_usual = has_room and @input.allows_one() and @allows_shortcuts()
  if is_usual and @accept_common(key) { return :accepted }
  match keys.action(key) {
    :signal(signal) => @interrupt(key, signal)
    _ if not has_room => :full(:output)
    _ if @sequence.takes(key) => :accepted
    _ if @sequence.ended_by(key) is some(command) => @obey(command)
    :insert => @insert(key)
    :enter => @finish_line(has_newline: true)
    :end_input => @finish_line(has_newline: false)
    :erase(extent) => @erase(extent)
  }
}

fn Tty.obey(edit self, command: Command) -> Outcome {
  proved require @mode is :cooked, @is_editing, @output.room() >= max_echo_size, not @is_after_cr
  proved require @unshown == 0

  match command {
    :move(motion) => @move(motion)
    :erase_ahead => {
      start = @shown_cursor()
      @erase_between(start, @line.destination(@input.typed(), start, :right))
    }
    :recall if not @last_line.text().is_empty() => @recall()
    :recall | :unknown => {
      @output.ring_bell()
      :accepted
    }
  }
}

// Takes the half-typed line off the screen, and types the last line in its place. Part of a booking
// could pass for another, so it's refused unless all of it fits.
fn Tty.recall(edit self) -> Outcome {
  proved require @mode is :cooked, @output.room() >= max_echo_size, not @is_after_cr, @unshown == 0

  spec before = old @state()
  claim result == before.recall_outcome()
  claim @state() == match result {
    :accepted => before.after_recalling()
    :full(:input) => State { ..before, output: before.output + [0x07] }
    else => before
  }

  size = @last_line.text().size
  if @room_for_text() + @input.typed_size() < size { return @refuse(:input) }
  text = @input.typed()
  cursor = @cursor()
  if @output.room() < @line.clear_size(text, 0, cursor) + size * tab_width { return :full(:output) }
  @line.clear(text, 0, cursor, edit @output)
  @input.truncate(0)
  @input.extend(@last_line.text())
  @line.retype(@input.typed(), 0, size, edit @output)
  @after_cursor = 0
  :accepted
}

// An edit can leave the cursor inside a character. It's then shown at that character's end, and a
// move or an erase starts from there.
fn Tty.shown_cursor(self) -> Size {
  proved require @mode is :cooked
  claim result == @state().shown_cursor()

  @line.boundary_from(@input.typed(), @cursor())
}

fn Tty.move(edit self, motion: Motion) -> Outcome {
  proved require @mode is :cooked, @is_editing, @unshown == 0

  spec start = old @state()
  claim result == start.if_output_holds(start.room_to_move(motion))
  claim @state() == if result is :accepted { start.after_moving(motion) } else { start }

  text = @input.typed()
  from = @shown_cursor()
  to = @line.destination(text, from, motion)
  if @output.room() < @line.move_size(text, from, to) { return :full(:output) }
  @line.move(text, from, to, edit @output)
  @after_cursor = text.size - to
  :accepted
}

// This can't be refused, since it may use the output's reserve.
fn Tty.move_to_end(edit self) {
  proved require @unshown == 0
  claim @state() == (old @state()).at_end()

  if @after_cursor == 0 { return }
  @line.move(@input.typed(), @shown_cursor(), @input.typed_size(), edit @output)
  @after_cursor = 0
}

// How many more bytes of text the input has room for, apart from the newline.
fn Tty.room_for_text(self) -> Int { @input.room() - 1 }

fn Tty.room_in_line(self) -> Int { @line.capacity() - @input.typed_size() }

fn Tty.insert(edit self, key: u8) -> Outcome {
  require @mode is :cooked
  proved require @output.room() >= max_echo_size, not @is_after_cr
  proved require @unshown == 0 or @output.room() >= @mid_character_size()

  spec before = old @state()
  claim result == before.text_outcome(key)
  claim @state() == match result {
    :accepted => before.after_text_key(key)
    :full(:output) => before
    else => State { ..before, output: before.output + [0x07] }
  }

  // A character is kept or refused whole, so its first byte decides for all of them.
  if @is_rest_of_refused(key) { return @refuse(@refused_by) }
  size = keys.character_size(key)
  if @room_in_line() < size { return @refuse(:line) }
  if @room_for_text() < size { return @refuse(:input) }
  if @unshown > 0 or @starts_unshown(key) {
    @add_to_character(key)
    return :accepted
  }

  if @after_cursor > 0 { return @insert_within(key) }
  @input.push(key)
  @line.echo(@input.typed(), @input.typed_size() - 1, edit @output)
  :accepted
}

// Whether a key starts a character that needn't be shown yet, as it leaves the rest as it looks.
fn Tty.starts_unshown(self, key: u8) -> Bool {
  claim result == @state().starts_unshown(key)

  keys.character_size(key) > 1 and not may_join(@half_typed()[@cursor()..])
}

// Adds a byte to a character of several, and shows that once it's whole.
inline fn Tty.add_to_character(edit self, key: u8) {
  proved require @mode is :cooked, not @is_after_cr, @room_in_line() > 0, @room_for_text() > 0
  proved require @output.room() >= if @unshown == 0 { max_echo_size } else { @mid_character_size() }
  claim @state() == (old @state()).with_character_byte(key)

  count = @unshown
  start = @input.typed_size() - @after_cursor - count
  is_last = count > 0 and count + 1 >= keys.character_size(@input.typed()[start])
  @unshown = 0
  if @after_cursor == 0 {
    @input.push(key)
    text = @input.typed()
    if is_last { @line.echo(text, start, edit @output) } else { @line.measure_last(text) }
  } else {
    @insert_unseen([key], @line.boundary_before(@input.typed(), @cursor()))
    if is_last { @draw_from(start) }
  }

  if not is_last { @unshown = count + 1 }
  @is_editing = @sequence.is_started() or @after_cursor > 0 or @unshown > 0
}

// Puts bytes in at the cursor with no echo, and measures the line again from `start` on.
fn Tty.insert_unseen(edit self, run: [u8], start: Size) {
  proved require @mode is :cooked, not @is_after_cr
  proved require run.size <= @room_in_line(), run.size <= @room_for_text()
  proved require start <= @cursor(), @line.can_cut(@input.typed(), start)
  claim @state() == (old @state()).with_line((old @state()).line_with(run))

  cursor = @cursor()
  @line.cut(@input.typed(), start)
  @input.insert(cursor, run)
  prove @input.unread().typed[..start] == (old @input.unread().typed)[..start]
  @line.measure(@input.typed(), start)
}

// Takes the unshown bytes out, which leaves the line that's on the screen.
fn Tty.remove_unshown(edit self) {
  proved require @mode is :cooked
  claim @state() == State { ..(old @state()).with_line((old @state()).shown_line()), unshown: 0 }

  cursor = @cursor()
  @line.cut(@input.typed(), 0)
  @input.remove(cursor - @unshown, cursor)
  @line.measure(@input.typed(), 0)
  @unshown = 0
}

// A byte can join or split the character that it lands in, and move each later tab. So all of that
// is taken off the screen, and typed again.
fn Tty.insert_within(edit self, key: u8) -> Outcome {
  proved require @mode is :cooked, @after_cursor > 0, @room_in_line() > 0, @room_for_text() > 0
  proved require @unshown == 0

  spec before = old @state()
  claim result == before.if_output_holds(before.room_to_insert())
  claim @state() == if result is :accepted { before.after_inserting(key) } else { before }

  text = @input.typed()
  cursor = @cursor()
  start = @line.boundary_before(text, cursor)
  if @output.room() < @line.redraw_size(text, start, cursor) + max_echo_size {
    return :full(:output)
  }

  @line.clear(text, start, cursor, edit @output)
  @input.insert(cursor, [key])
  prove @input.unread().typed[..start] == before.unread.typed[..start]
  @line.retype(@input.typed(), start, cursor + 1, edit @output)
  :accepted
}

fn Tty.erase(edit self, extent: Extent) -> Outcome {
  proved require @mode is :cooked, @output.room() >= 0, @unshown == 0

  spec before = old @state()
  claim result == before.if_output_holds(before.room_to_erase(extent))
  claim @state() == if result is :accepted { before.after_erasing(extent) } else { before }

  text = @input.typed()
  if @after_cursor > 0 {
    cursor = @shown_cursor()
    end = if extent is :line { text.size } else { cursor }
    return @erase_between(@line.start_of(text, cursor, extent), end)
  }

  start = @line.start_of(text, text.size, extent)
  width = @line.width_from(text, start)
  if @output.room() < width * rub_out_size { return :full(:output) }
  @line.erase(text, start, width, edit @output)
  @input.truncate(start)
  :accepted
}

// Erases whole characters beside or around the cursor, and types the rest of the line again.
fn Tty.erase_between(edit self, start: Size, end: Size) -> Outcome {
  proved require @mode is :cooked, @is_editing, @output.room() >= 0, @unshown == 0
  proved require start <= @state().shown_cursor() <= end <= @input.typed_size()
  proved require start == end or @line.can_cut(@input.typed(), start)

  spec before = old @state()
  claim result == before.if_output_holds(before.room_to_cut(start, end))
  claim @state() == if result is :accepted { before.after_cutting(start, end) } else { before }

  if start < end {
    text = @input.typed()
    cursor = @shown_cursor()
    if @output.room() < @line.redraw_size(text, start, cursor) { return :full(:output) }
    @line.clear(text, start, cursor, edit @output)
    @input.remove(start, end)
    prove @input.unread().typed[..start] == before.unread.typed[..start]
    @line.retype(@input.typed(), start, start, edit @output)
  }

  @after_cursor = @input.typed_size() - start
  :accepted
}

fn Tty.finish_line(edit self, has_newline: Bool) -> Outcome {
  proved require @mode is :cooked, @unshown == 0
  proved require @output.room() >= max_echo_size

  if @input.room() == 0 { return @refuse(:input) }
  if @after_cursor > 0 {
    size = @line.move_size(@input.typed(), @shown_cursor(), @input.typed_size())
    if @output.room() < size + max_echo_size { return :full(:output) }
    @move_to_end()
  }

  if has_newline {
    @last_line.remember(@input.typed())
    @input.push('\n')
    @output.new_row()
    @line.restart()
  } else {
    @line.forget(@input.typed())
  }

  @input.finish_line()
  :accepted
}

fn Tty.interrupt(edit self, key: u8, signal: Signal) -> Outcome {
  proved require key is 0x03 | 0x1c | 0x1a, @unshown == 0

  // The room for the echo can only have been used if the cursor is at the line's end already.
  is_echo_lost = @mode is :cooked and @output.room() + @overdraft < 0
  if is_echo_lost {
    @line.forget(@input.typed())
  } else if @mode is :cooked {
    @move_to_end()
    @output.show_interrupt(key)
    @line.restart()
  }

  @input.clear()
  @unfinished.forget()
  @overdraft = 0
  @cancel_read()
  :interrupted(Interrupt { job: @foreground, signal, is_echo_lost })
}

// Tells both the typist and the caller that a key didn't fit.
fn Tty.refuse(edit self, buffer: Buffer) -> Outcome {
  proved require @output.room() >= max_echo_size

  @output.ring_bell()
  :full(buffer)
}

// Sends a job's text, such as a prompt, to the screen. Each newline becomes CR LF. A half-typed
// line is moved to the end of the text, so that it stays in one piece, and the cursor keeps its
// place in it. Text that doesn't fit is cut between rows, unless a row has more than 1,000 bytes. A
// sequence such as ESC [32m takes no columns. If the text ends inside one, that part counts as
// taken, and waits for the next write. An interrupt or a change of foreground drops it.
pub fn Tty.write(edit self, text: Str) -> Written {
  // The screen is sent just the part of the text that the caller is told of.
  claim match result {
    :all => @state() == (old @state()).after_write(text)
    :full(count) =>
      count < text.size and @state() == (old @state()).after_write(text.bytes[..count])
  }

  // Text is only refused if there's no room for it, and a drained output always takes some.
  claim if with_returns(text).size <= (old @state()).room_to_write() { result is :all }
  claim if result is :full(count) {
    no_more_rows_fit(text, count, (old @state()).room_to_write())
  }

  claim if (old @state()).output.size == 0 { result != :full(0) }
  claim if (old @state()).output.size == 0 and text.size <= 500 { result is :all }

  // The caller can always slice off the rest.
  claim if result is :full(count) { text.bytes.is_boundary(count) }

  // Nothing that's typed can land inside a row of up to 1,000 bytes, since one is never cut.
  claim if result is :full(count) and count > 0 and text[count - 1] != '\n' {
    text.size > 1000 and every at in 0..max(count, 1001) { text[at] != '\n' }
  }

  claim never allocates
  claim never panics except [row_is_too_long]
  claim terminates

  // A character that's still arriving is set aside while the line is moved.
  var aside = [u8(0); 3]
  count = @unshown
  if count > 0 {
    aside[..count].copy_from(@unshown_bytes())
    @remove_unshown()
  }

  // A drained output lends the room for an unfinished sequence, so that it takes as much text.
  waiting = @unfinished.text().size
  lent = if @output.size() == 0 { waiting } else { 0 }
  room = @output.room() + lent - waiting - count - @line.redraw_size(@half_typed(), 0, @cursor())
  prove room == (old @state()).room_to_write()
  proof echoes.returns_at_most_double(text)
  part = next_piece(text, room)
  if not part.is_empty() { @send(part, lent) }

  if count > 0 {
    @insert_unseen(aside[..count], 0)
    (@unshown, @is_editing) = (count, true)
  }

  if part.size == text.size { :all } else { :full(part.size) }
}

// Sends what was unfinished and then `text`, apart from what's unfinished now.
inline fn Tty.send(edit self, text: [u8], lent: Size) {
  proved require text.size > 0, with_returns(text).size <= @state().room_to_write()
  proved require lent == @state().room_to_lend(), @unshown == 0
  claim @state() == (old @state()).after_write(text)

  size = @unfinished.ready_size(text)
  if size > 0 {
    lead = @unfinished.text().first_items(size)
    message = text[..size - lead.size]
    proof echoes.returns_add_up(text, message.size, text.size)
    prove lead + message == (@unfinished.text() + text)[..size]
    typed = if @mode is :cooked { @input.typed() } else { [] }
    @line.redraw_after(typed, @cursor(), lead, message, edit @output)
  }

  @unfinished.keep_rest(text, size)
  @overdraft = lent
}

// Moves the oldest bytes that are waiting for the screen to `into`, and returns how many.
pub inline fn Tty.take_output(edit self, edit into: [u8]) -> Size {
  // The screen gets the oldest bytes, as many as fit, and just those are removed.
  spec waiting = (old @state()).output
  claim result == min(waiting.size, into.size) and into == waiting[..result] + (old into)[result..]
  claim @state() == (old @state()).after_collecting(into.size)
  claim never allocates
  claim never panics
  claim terminates

  @output.drain(edit into)
}

// Moves input to a job's buffer, if any is ready. A read gets at most one line, and what doesn't
// fit is kept for the next. After `:waiting`, the next call carries on with the same read.
pub inline fn Tty.read(edit self, job: Job, edit into: [u8], now: Moment) -> Reading {
  require into.size > 0
  claim (result is :background) == (job != old @foreground)
  claim if result is :background { identical(self, old self) and into == old into }

  // The reader gets the oldest bytes, and they're gone from the console.
  claim if result is :bytes(count) {
    0 < count <= into.size
      and into[..count] + @pending() == (old self).pending()
      and into[count..] == (old into)[count..]
  } else {
    @pending() == (old self).pending() and into == old into
  }

  // No job gets any of a half-typed line, and none is told to wait for a time that has come.
  claim @half_typed() == old @half_typed()
  claim if result is :waiting(some(deadline)) { now < deadline }

  // This says exactly when a read waits, where a line ends and when the time is up.
  claim if job == old @foreground {
    (old @state()).is_answer(result, into.size, now)
      and @state() == (old @state()).after_read(into.size, now)
  }

  claim never allocates
  claim never panics
  claim terminates

  if job != @foreground { return :background }
  if not @input.is_ready() and now.micros() < @due and into.size >= @enough {
    return :waiting(@deadline)
  }

  @read_any(edit into, now)
}

fn Tty.read_any(edit self, edit into: [u8], now: Moment) -> Reading {
  require into.size > 0

  if @input.has_line() {
    count = @input.read_line(edit into)
    return if count == 0 { :end_of_file } else { :bytes(count) }
  }

  match @mode {
    :cooked => :waiting(none)
    :raw(raw) => @read_raw(raw, edit into, now)
  }
}

fn Tty.read_raw(edit self, raw: Raw, edit into: [u8], now: Moment) -> Reading {
  proved require @mode == :raw(raw), not @input.has_line()

  if @deadline is none and raw.timeout is some(timeout) {
    deadline = now + timeout
    (@deadline, @due) = (deadline, deadline.micros())
  }

  has_enough = @input.is_ready() or @input.typed_size() >= into.size
  if not has_enough and now.micros() < @due { return :waiting(@deadline) }

  @cancel_read()
  count = @input.read_raw(edit into)
  if count == 0 { :timed_out } else { :bytes(count) }
}

// Gives up the read that's waiting, so that the next one gets its full timeout. An interrupt, a
// change of mode and a change of foreground each do this too.
pub fn Tty.cancel_read(edit self) {
  claim @state() == (old @state()).after_canceling()
  claim never allocates
  claim never panics
  claim terminates

  (@deadline, @due) = (none, first_due(@mode))
}

// What `due` is until a read has begun.
fn first_due(mode: Mode) -> Int {
  if mode is :raw(raw) and raw.timeout is not none { always_due } else { never_due }
}
