// What each call does to a console, with no buffers or shortcuts. Only claims use this. The
// steps that a key passes through are in key_steps.stet, and the edits that they lead to are here.

part key_steps

import ../keys { Extent, Motion }
import ../taxitty { Buffer, Interrupt, Job, Mode, Outcome, Reading, Signal }
import ./columns {
  character_start, kept_size, may_join, moved_to, next_boundary, width_of, widths_of,
}
import ./controls { ready_size }
import ./echo {
  clean_echo, clearing, column_after, last_echo, longest_echo, move_room, moving, redraw_room,
  redrawing, repeated, retyping, rub_outs, with_returns,
}
import ./sequences { command_of, extended }
import ./unread { Unread }

pub spec data State {
  line_capacity: Int,
  foreground: Job,
  mode: Mode = :cooked,
  unread: Unread,
  // Where the half-typed line starts on the screen.
  start_column: Int = 0,
  // The bytes that the screen hasn't had yet, oldest first.
  output: List<u8> = [],
  // When the raw read that's waiting will time out.
  deadline: Moment? = none,
  // Whether the last key that wasn't refused was a CR in cooked mode.
  is_after_cr: Bool = false,
  // The report on a character that's being refused, and how many of its bytes may still come.
  refusal: (Buffer, Int)? = none,
  // How many bytes of the half-typed line are after the cursor.
  after_cursor: Int = 0,
  // How many bytes before it are of a character that's still arriving, and aren't on the screen.
  unshown: Int = 0,
  // What has come of an unfinished key sequence.
  sequence: List<u8> = [],
  // The line that Up brings back, which is empty until there is one.
  last_line: List<u8> = [],
  // The end of the job's text, while it waits for the rest of its control sequence.
  unfinished: List<u8> = [],
  // How far past the output's usual size the last write was allowed to go.
  overdraft: Int = 0,
}

// Whether text would go in at the line's end. It wouldn't inside a sequence, or before other text.
pub spec fn State.appends_text(self) -> Bool { @sequence.size == 0 and @after_cursor == 0 }

// Whether nothing at all is left from earlier keys.
pub spec fn State.is_at_rest(self) -> Bool {
  @appends_text() and @unshown == 0 and not @is_after_cr and @refusal is none
}

// Whether a key starts a sequence, carries one on or ends one.
pub spec fn State.is_in_sequence(self, key: u8) -> Bool {
  @mode is :cooked and (extended(@sequence, key).size > 0 or command_of(@sequence, key) is not none)
}

pub spec fn State.half_typed(self) -> [u8] {
  if @mode is :cooked { @unread.typed } else { [] }
}

spec fn State.line_width(self) -> Int { width_of(@half_typed(), @start_column) }

spec fn State.end_column(self) -> Int { @start_column + @line_width() }

// How many bytes of the line are before the cursor.
pub spec fn State.cursor(self) -> Int {
  size = @half_typed().size
  if 0 <= @after_cursor <= size { size - @after_cursor } else { size }
}

spec fn State.unshown_start(self) -> Int {
  claim 0 <= result <= @cursor()

  if 0 <= @unshown <= @cursor() { @cursor() - @unshown } else { @cursor() }
}

pub spec fn State.unshown_bytes(self) -> [u8] { @half_typed()[@unshown_start()..@cursor()] }

// The half-typed line without them.
pub spec fn State.shown_line(self) -> [u8] {
  claim result.size == @half_typed().size - (@cursor() - @unshown_start())

  if @unshown == 0 { return @half_typed() }
  @half_typed()[..@unshown_start()] + @half_typed()[@cursor()..]
}

// A character's first byte isn't shown, unless it could change how the next one looks.
pub spec fn State.starts_unshown(self, key: u8) -> Bool {
  key is 0xc2..=0xf4 and not may_join(@half_typed()[@cursor()..])
}

// Whether the unshown bytes and this key could still make a character.
pub spec fn State.continues_character(self, key: u8) -> Bool {
  bytes = @unshown_bytes()
  is_second = bytes.size == 1 and bytes[0] is 0xc2..=0xf4
  key is 0x80..=0xbf and (not is_second or utf8_whole([bytes[0], key, 0x80, 0x80], 0))
}

pub spec fn State.with_strays_shown(self) -> State {
  State { ..self, unshown: 0, output: @output + repeated('?', @unshown) }
}

pub spec fn State.draws_nothing(self, key: u8) -> Bool { key == 0x1b or @starts_unshown(key) }

// Shows the strays before a key acts, and the rest of the line if the key won't.
pub spec fn State.stray_echo(self, key: u8) -> [u8] {
  opaque

  claim result.size <= max(@unshown, 0) + 16 * max(@after_cursor, 0)
  claim @draws_nothing(key) or result.size == max(@unshown, 0)

  rest = redrawing(@half_typed(), @start_column, @cursor(), @cursor())
  repeated('?', @unshown) + if @draws_nothing(key) { rest } else { [] }
}

pub spec fn State.after_giving_up(self, key: u8) -> State {
  State { ..self, unshown: 0, output: @output + @stray_echo(key) }
}

// A move or an erase starts from the end of any character that the cursor is inside.
pub spec fn State.shown_cursor(self) -> Int {
  next_boundary(widths_of(@half_typed(), @start_column), @cursor())
}

pub spec fn State.destination(self, motion: Motion) -> Int {
  moved_to(@half_typed(), @start_column, @shown_cursor(), motion)
}

pub spec fn State.room_to_move(self, motion: Motion) -> Int {
  move_room(@half_typed(), @start_column, @shown_cursor(), @destination(motion))
}

pub spec fn State.after_moving(self, motion: Motion) -> State {
  sent = moving(@half_typed(), @start_column, @shown_cursor(), @destination(motion))
  State { ..self, after_cursor: @half_typed().size - @destination(motion), output: @output + sent }
}

pub spec fn State.at_end(self) -> State {
  if @after_cursor == 0 { self } else { @after_moving(:end) }
}

// Four bytes are kept back for an interrupt's echo. The output has a further 8 for each byte of the
// line, so that an interrupt or a change of mode can always move the cursor to its end.
pub spec fn State.output_room(self) -> Int { 32 * @line_capacity + 1024 - 4 - @output.size }

pub spec fn State.in_mode(self, mode: Mode) -> State {
  if mode == @mode { return self }
  has_raw_bytes = @mode is :raw(_) and @unread.typed.size > 0
  unread = if mode is :cooked and has_raw_bytes { @unread.after_finishing() } else { @unread }
  start_column = if mode is :raw(_) { @end_column() } else { @start_column }
  shown = @with_strays_shown().at_end()
  State { ..shown, mode, unread, start_column, deadline: none, refusal: none, sequence: [] }
}

pub spec fn State.with_foreground(self, job: Job) -> State {
  if job == @foreground { return self }
  State { ..self, foreground: job, deadline: none, unfinished: [] }
}

// A handover needs room to rub out the half-typed line at its widest.
pub spec fn State.has_room_to_hand_on(self) -> Bool {
  @half_typed().size == 0 or @output_room() >= 24 * @half_typed().size
}

// It leaves a new console, apart from what's for the screen and an Enter that awaits its LF.
pub spec fn State.handed_on(self, job: Job) -> State {
  State {
    line_capacity: @line_capacity,
    foreground: job,
    unread: Unread { capacity: @unread.capacity },
    start_column: @start_column,
    output: @output + clearing(@shown_line(), @start_column, 0, @unshown_start()),
    unfinished: @with_foreground(job).unfinished,
    overdraft: @overdraft,
    is_after_cr: @is_after_cr,
  }
}

pub spec fn State.after_canceling(self) -> State { State { ..self, deadline: none } }

// The screen takes the oldest output, as much as fits in a buffer of `size` bytes.
pub spec fn State.after_collecting(self, size: Size) -> State {
  State { ..self, output: @output[min(size, @output.size)..] }
}

// An unfinished sequence takes no room from a write to an output that's been collected, since that
// write may overdraw by as much.
pub spec fn State.next_overdraft(self) -> Int {
  if @output.size == 0 { @unfinished.size } else { 0 }
}

// A job's text has to leave room to clear the half-typed line, and to retype it at its widest.
pub spec fn State.room_to_write(self) -> Int {
  kept = redraw_room(@shown_line(), @start_column, 0, @unshown_start()) + @unshown
  @output_room() + @next_overdraft() - @unfinished.size - kept
}

pub spec fn State.after_write(self, text: [u8]) -> State {
  if text.size == 0 { return self }
  all = @unfinished + text
  size = ready_size(all)
  State { ..@after_showing(all[..size]), unfinished: all[size..], overdraft: @next_overdraft() }
}

spec fn State.after_showing(self, text: [u8]) -> State {
  if text.size == 0 { return self }
  column = column_after(text, @start_column)
  cleared = clearing(@shown_line(), @start_column, 0, @unshown_start())
  sent = cleared + with_returns(text) + retyping(@shown_line(), column, 0, @unshown_start())
  State { ..self, start_column: column, output: @output + sent }
}

// A timeout starts when the job first asks.
spec fn State.deadline_at(self, now: Moment) -> Moment? {
  if @deadline is none and @mode is :raw(raw) and raw.timeout is some(timeout) {
    return now + timeout
  }

  @deadline
}

// Whether a read with a buffer of `size` bytes has to wait.
spec fn State.must_wait(self, size: Int, now: Moment) -> Bool {
  if @unread.line_sizes.size > 0 { return false }
  :raw(raw) = @mode else return true
  has_enough = @unread.typed.size >= min(raw.enough, min(size, @unread.capacity))
  is_due = @deadline_at(now) is some(deadline) and now >= deadline
  not has_enough and not is_due
}

// Whether `reading` is the one right answer to that read.
pub spec fn State.is_answer(self, reading: Reading, size: Int, now: Moment) -> Bool {
  if @must_wait(size, now) {
    reading == :waiting(@deadline_at(now))
  } else if @unread.read_size(size) > 0 {
    reading is :bytes(count) and count == @unread.read_size(size)
  } else if @unread.line_sizes.size > 0 {
    reading is :end_of_file
  } else {
    reading is :timed_out
  }
}

pub spec fn State.after_read(self, size: Int, now: Moment) -> State {
  if @must_wait(size, now) { return State { ..self, deadline: @deadline_at(now) } }
  State { ..self, unread: @unread.after_reading(size), deadline: none }
}

// The bindings are written again here, so that a slip in keys.stet isn't in the claims too.
pub spec fn signal_of(key: u8, mode: Mode) -> Signal? {
  match key {
    _ if mode is :raw(raw) and raw.passes_interrupts => none
    0x03 => :interrupt
    0x1c => :quit
    0x1a => :suspend
    else => none
  }
}

spec fn extent_of(key: u8) -> Extent? {
  match key {
    0x08 | 0x7f => :character
    0x17 => :word
    0x15 => :line
    else => none
  }
}

pub spec fn State.is_erase(self, key: u8) -> Bool {
  extent_of(key) is not none or command_of(@sequence, key) == :erase_ahead
}

// Whether a key is the last byte of Up, and there's a line to bring back.
pub spec fn State.is_recall(self, key: u8) -> Bool {
  command_of(@sequence, key) == :recall and @last_line.size > 0
}

// Whether the line is an earlier one, less one run of bytes where the cursor is now. The cursor is
// no further from the end than it was.
pub spec fn State.is_cut_from(self, earlier: State) -> Bool {
  (line, old_line) = (@half_typed(), earlier.half_typed())
  line.size <= old_line.size
    and @after_cursor <= earlier.after_cursor
    and line == old_line[..@cursor()] + old_line[@cursor() + old_line.size - line.size..]
}

pub spec fn State.text_outcome(self, key: u8) -> Outcome {
  if @refusal is some((buffer, _)) and key is 0x80..=0xbf { return :full(buffer) }

  // The input has to hold the whole character, and then a newline.
  size = announced_size(key)
  if @unread.typed.size + size > @line_capacity { return :full(:line) }
  if @unread.room() < size + 1 { return :full(:input) }
  if @after_cursor == 0 or @unshown > 0 or @starts_unshown(key) { return :accepted }
  @if_output_holds(@room_to_insert())
}

pub spec fn State.if_output_holds(self, size: Int) -> Outcome {
  if @output_room() >= size { :accepted } else { :full(:output) }
}

spec fn announced_size(key: u8) -> Int {
  if key is 0xc2..=0xf4 { utf8_width(key) } else { 1 }
}

spec fn State.if_input_holds(self, size: Int) -> Outcome {
  if @unread.room() >= size { :accepted } else { :full(:input) }
}

pub spec fn State.after_text_key(self, key: u8) -> State {
  if @unshown > 0 or @starts_unshown(key) { return @with_character_byte(key) }
  if @after_cursor != 0 { return @after_inserting(key) }
  @after_text([key], last_echo(@unread.typed + [key], @start_column, @unread.typed.size))
}

// Whether the character that's arriving lacks just one byte.
spec fn State.awaits_last_byte(self) -> Bool {
  start = @unshown_start()
  start < @cursor() and @unshown + 1 >= announced_size(@half_typed()[start])
}

// Nothing is sent for a character until then.
pub spec fn State.with_character_byte(self, key: u8) -> State {
  (line, start) = (@line_with([key]), @unshown_start())
  sent = if @after_cursor == 0 {
    last_echo(line, @start_column, start)
  } else {
    redrawing(line, @start_column, start, @cursor() + 1)
  }

  State {
    ..@with_line(line),
    unshown: if @awaits_last_byte() { 0 } else { @unshown + 1 },
    output: if @awaits_last_byte() { @output + sent } else { @output },
  }
}

pub spec fn State.with_line(self, line: [u8]) -> State {
  State { ..self, unread: @unread.with_typed(line) }
}

pub spec fn State.after_text(self, text: [u8], shown: [u8]) -> State {
  State { ..self, unread: @unread.after_typing(text), output: @output + shown }
}

// The line with some text at the cursor.
pub spec fn State.line_with(self, text: [u8]) -> [u8] {
  @half_typed()[..@cursor()] + text + @half_typed()[@cursor()..]
}

// Text inside the line redraws it from the character that the cursor is before, or inside.
spec fn State.redraw_start(self) -> Int {
  character_start(widths_of(@half_typed(), @start_column), min(@cursor() + 1, @half_typed().size))
}

pub spec fn State.room_to_insert(self) -> Int {
  redraw_room(@half_typed(), @start_column, @redraw_start(), @cursor()) + longest_echo
}

pub spec fn State.after_inserting(self, key: u8) -> State {
  line = @line_with([key])
  cleared = clearing(@half_typed(), @start_column, @redraw_start(), @cursor())
  retyped = retyping(line, @start_column, @redraw_start(), @cursor() + 1)
  State { ..self, unread: @unread.with_typed(line), output: @output + cleared + retyped }
}

pub spec fn State.room_to_cut(self, start: Int, end: Int) -> Int {
  require 0 <= start <= @shown_cursor() <= end

  if start == end {
    0
  } else {
    redraw_room(@half_typed(), @start_column, start, @shown_cursor())
  }
}

// Takes the bytes from `start` to `end` out of the line, and leaves the cursor in their place.
pub spec fn State.after_cutting(self, start: Int, end: Int) -> State {
  require 0 <= start <= @shown_cursor() <= end <= @half_typed().size

  line = @half_typed()[..start] + @half_typed()[end..]
  cleared = clearing(@half_typed(), @start_column, start, @shown_cursor())
  retyped = retyping(line, @start_column, start, start)
  State {
    ..self,
    unread: @unread.with_typed(line),
    after_cursor: line.size - start,
    output: if start == end { @output } else { @output + cleared + retyped },
  }
}

pub spec fn State.erase_start(self, extent: Extent) -> Int {
  kept_size(@half_typed(), @start_column, @shown_cursor(), extent)
}

pub spec fn State.erase_end(self, extent: Extent) -> Int {
  if extent is :line { @half_typed().size } else { @shown_cursor() }
}

pub spec fn State.room_to_erase(self, extent: Extent) -> Int {
  if @after_cursor == 0 { return 3 * @erased_width(extent) }
  @room_to_cut(@erase_start(extent), @erase_end(extent))
}

spec fn State.surviving_text(self, extent: Extent) -> [u8] { @half_typed()[..@erase_start(extent)] }

// At the line's end, erasing backs up to where the surviving text would end by itself.
spec fn State.erased_width(self, extent: Extent) -> Int {
  @line_width() - width_of(@surviving_text(extent), @start_column)
}

pub spec fn State.after_erasing(self, extent: Extent) -> State {
  if @after_cursor != 0 {
    return @after_cutting(@erase_start(extent), @erase_end(extent))
  }

  unread = @unread.with_typed(@surviving_text(extent))
  State { ..self, unread, output: @output + rub_outs(@erased_width(extent)) }
}

// The input has to hold the last line in place of the half-typed one, and then a newline.
pub spec fn State.recall_outcome(self) -> Outcome {
  if @unread.room() + @half_typed().size < @last_line.size + 1 { return :full(:input) }
  @if_output_holds(clearing(@half_typed(), @start_column, 0, @cursor()).size + 8 * @last_line.size)
}

pub spec fn State.after_recalling(self) -> State {
  cleared = clearing(@half_typed(), @start_column, 0, @cursor())
  output = @output + cleared + clean_echo(@last_line, @start_column, 0)
  State { ..self, unread: @unread.with_typed(@last_line), after_cursor: 0, output }
}

spec fn State.after_interrupt(self, key: u8) -> State {
  unread = Unread { capacity: @unread.capacity }
  flushed = State { ..@at_end(), unread, deadline: none, unfinished: [], overdraft: 0 }
  if @mode is :raw(_) { return flushed }
  if @output_room() + @overdraft < 0 { return State { ..flushed, start_column: @end_column() } }
  State { ..flushed, start_column: 0, output: flushed.output + ['^', key +% 64, '\r', '\n'] }
}
