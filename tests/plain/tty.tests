// The package with none of its tuning. The real one has to give all the same answers, down to each
// byte of the echo and the moment that a buffer is full.

import taxitty { Buffer, Interrupt, Job, Mode, Outcome, Raw, Reading, Signal, Sizes, Stop, Written }
import ../model { is_partial, starts_oddly }
import ./input { Input }
import ./keys
import ./line { Line, max_echo_size }
import ./output { Output, next_piece, rub_out_size, tab_width, unfinished_end }

// Room in the output that's left for a job's text, even beside the widest line.
const spare_output = 1024

pub type Tty {
  pub readonly foreground: Job,
  pub readonly mode: Mode = :cooked,
  line: Line,
  input: Input,
  output: Output,
  // When the raw read that's waiting will time out.
  deadline: Moment? = none,
  // Whether an LF would be the second half of an Enter.
  awaits_lf: Bool = false,
  // How many more bytes of a refused character may come, and what it didn't fit.
  bytes_to_refuse: Int = 0,
  last_full: Buffer = :line,
  // The bytes so far of a key sequence.
  sequence: List<u8> = [],
  // The last line that Enter passed on, apart from empty ones.
  entered: List<u8> = [],
  // The end of the job's text that begins the next write.
  unfinished: Text = "",
  // How much of the output's reserve the last write was lent.
  overdraft: Size = 0,
}

// Makes a console, and allocates all the memory that it will ever use.
pub fn Tty.new(foreground: Job, sizes: Sizes = Sizes {}) -> Tty {
  // Once it's been drained, the output has room for any one edit or write. The worst case is a line
  // of tabs that has to be rubbed out and drawn again.
  output_size = sizes.line * tab_width * (rub_out_size + 1) + spare_output
  return_size = sizes.line * tab_width

  Tty {
    foreground,
    line: Line.new(sizes.line),
    input: Input.new(sizes.input),
    output: Output.new(output_size + return_size + 64, reserve: return_size + 4 + 64),
  }
}

// Gives the console to a job, along with whatever has been typed and not read.
pub fn Tty.set_foreground(edit self, job: Job) {
  if job == @foreground { return }
  @foreground = job
  @unfinished.clear()
  @cancel_read()
}

// Changes the mode, and loses no input. Finished lines are still read first, as lines. A half-typed
// line becomes the first raw bytes. Unread raw bytes become a finished line, with no newline added.
pub fn Tty.set_mode(edit self, mode: Mode) {
  if mode == @mode { return }
  match mode {
    :cooked => @input.finish_raw()
    :raw(_) => {
      @line.settle_strays(edit @output)
      @input.add_raw(@line.text())
      @line.forget(edit @output)
    }
  }

  @mode = mode
  @bytes_to_refuse = 0
  @sequence.clear()
  @cancel_read()
}

// The line that's being typed, which no job can read yet.
pub fn Tty.half_typed(self) -> List<u8> {
  concat([@line.text()[..@line.cursor], @line.arriving, @line.text()[@line.cursor..]])
}

pub fn Tty.cursor(self) -> Size { @line.cursor + @line.arriving.size }

// Handles one byte from the keyboard.
pub fn Tty.press(edit self, key: u8) -> Outcome {
  outcome: Outcome = match @mode {
    _ if key == '\n' and @awaits_lf => :accepted
    :cooked if not @line.arriving.is_empty() => @press_mid_character(key)
    :cooked => @press_cooked(key)
    :raw(raw) => @press_raw(key, raw)
  }

  if outcome is not :full(_) {
    @awaits_lf = key == '\r' and @mode is :cooked
    @bytes_to_refuse = 0
  }

  outcome
}

// Presses keys in order, until one is refused or interrupts. Returns none if all were accepted.
pub fn Tty.press_all(edit self, batch: [u8]) -> Stop? {
  for at, key in batch {
    outcome = @press(key)
    if outcome is not :accepted { return Stop { at, outcome } }
  }

  none
}

fn Tty.press_raw(edit self, key: u8, raw: Raw) -> Outcome {
  if keys.action(key) is :signal(signal) and not raw.passes_interrupts {
    return @interrupt(key, signal)
  }

  if @input.room() == 0 { return :full(:input) }
  @input.add_raw([key])
  :accepted
}

fn Tty.press_mid_character(edit self, key: u8) -> Outcome {
  (count, rest) = (@line.arriving.size, @line.size - @line.cursor)
  size = max_echo_size + count + if rest > 0 { (count + 2 * rest) * tab_width } else { 0 }
  if @output.room() < size and keys.action(key) is not :signal(_) { return :full(:output) }

  arrived = @line.arriving + [key]
  if is_partial(arrived) or arrived.utf8() is not none {
    @line.arriving.push(key)
    if not is_partial(arrived) { @line.settle(edit @output) }
    return :accepted
  }

  before = copy self
  @line.settle_strays(edit @output)
  if key == 0x1b or @starts_character(key) { @line.settle(edit @output) }
  outcome = @press_cooked(key)
  if outcome == :full(:output) { self = before }
  outcome
}

fn Tty.starts_character(self, key: u8) -> Bool {
  is_partial([key]) and not starts_oddly(@line.text()[@line.cursor..])
}

fn Tty.press_cooked(edit self, key: u8) -> Outcome {
  earlier = replace(edit @sequence, [])
  outcome: Outcome = match keys.action(key) {
    :signal(signal) => @interrupt(key, signal)
    _ if @output.room() < max_echo_size => :full(:output)
    _ if key == 0x1b => @await_more([key])
    _ if earlier.size == 1 and key == '[' => @await_more(earlier + [key])
    _ if earlier.size >= 2 and key is ' '..='?' => @await_more(earlier + [key])
    _ if earlier.size >= 2 and key is '@'..='~' => @obey(earlier[1..] + [key])
    :insert => @insert(key)
    :enter => @finish_line(has_newline: true)
    :end_input => @finish_line(has_newline: false)
    :erase(:line) => @erase(0, @line.size)
    :erase(extent) => @erase(@line.start_of(extent), @line.place())
  }

  if outcome == :full(:output) { @sequence = earlier }
  outcome
}

fn Tty.await_more(edit self, take sequence: List<u8>) -> Outcome {
  @sequence = sequence
  :accepted
}

// Acts on a whole sequence, given what came after its ESC.
fn Tty.obey(edit self, name: [u8]) -> Outcome {
  match name.utf8_lossy()[..] {
    "[D" => @move(@line.start_of(:character))
    "[C" => @move(@line.end_of(:character))
    "[1;5D" => @move(@line.start_of(:word))
    "[1;5C" => @move(@line.end_of(:word))
    "[H" | "[1~" => @move(0)
    "[F" | "[4~" => @move(@line.size)
    "[3~" => @erase(@line.place(), @line.end_of(:character))
    "[A" if not @entered.is_empty() => @bring_back()
    else => {
      @output.ring_bell()
      :accepted
    }
  }
}

fn Tty.bring_back(edit self) -> Outcome {
  if @input.room() <= @entered.size { return @refuse(:input, 1) }
  if @output.room() < @line.replace_size(@entered) { return :full(:output) }
  @line.replace_with(@entered, edit @output)
  :accepted
}

fn Tty.move(edit self, to: Size) -> Outcome {
  if @output.room() < @line.move_size(to) { return :full(:output) }
  @line.move(to, edit @output)
  :accepted
}

// How many more bytes of text the input has room for. It keeps one back for the newline, so that a
// line which has been started can always be entered.
fn Tty.room_for_text(self) -> Int { @input.room() - @line.size - 1 }

fn Tty.insert(edit self, key: u8) -> Outcome {
  require @mode is :cooked

  if @bytes_to_refuse > 0 and key is 0x80..=0xbf { return @refuse(@last_full, @bytes_to_refuse) }
  size = match key {
    0xc2..=0xdf => 2
    0xe0..=0xef => 3
    0xf0..=0xf4 => 4
    else => 1
  }

  if @line.room() < size { return @refuse(:line, size) }
  if @room_for_text() < size { return @refuse(:input, size) }
  if @starts_character(key) {
    @line.arriving.push(key)
    return :accepted
  }

  redraw_size = @line.redraw_size(@line.first_to_redraw(), @line.cursor)
  if @output.room() < redraw_size + max_echo_size { return :full(:output) }
  @line.insert(key, edit @output)
  :accepted
}

fn Tty.erase(edit self, start: Size, end: Size) -> Outcome {
  if start == end { return @move(start) }
  size = if @line.cursor == @line.size {
    @line.width_from(start) * rub_out_size
  } else {
    @line.redraw_size(start, @line.place())
  }

  if @output.room() < size { return :full(:output) }
  @line.remove(start, end, edit @output)
  :accepted
}

fn Tty.finish_line(edit self, has_newline: Bool) -> Outcome {
  if @input.room() == 0 { return @refuse(:input, 1) }
  if @output.room() < @line.move_size(@line.size) + max_echo_size { return :full(:output) }
  if has_newline and @line.size > 0 { @entered = @line.text() }
  @input.add_line(@line.text(), has_newline)
  @line.forget(edit @output)
  if has_newline { @output.new_row() }
  :accepted
}

fn Tty.interrupt(edit self, key: u8, signal: Signal) -> Outcome {
  is_echo_lost = @mode is :cooked and @output.room() < -@overdraft
  (@unfinished, @overdraft) = ("", 0)
  @input.clear()
  @line.forget(edit @output)
  @cancel_read()
  if @mode is :cooked and not is_echo_lost { @output.show_interrupt(key) }
  :interrupted(Interrupt { job: @foreground, signal, is_echo_lost })
}

// Tells both the typist and the caller that a key didn't fit. It's the first of `size` bytes.
fn Tty.refuse(edit self, buffer: Buffer, size: Int) -> Outcome {
  (@last_full, @bytes_to_refuse) = (buffer, size - 1)
  @output.ring_bell()
  :full(buffer)
}

// Sends a job's text, such as a prompt, to the screen. Each newline becomes CR LF. A half-typed
// line is moved to the end of the text, so that it stays in one piece.
pub fn Tty.write(edit self, text: Str) -> Written {
  room = @output.room() - @line.redraw_size(0, @line.cursor) - @line.arriving.size
  part = next_piece(text, if @output.is_empty() { room } else { room - @unfinished.size })
  if not part.is_empty() {
    @overdraft = if @output.is_empty() { @unfinished.size } else { 0 }
    all = @unfinished + part
    @unfinished = unfinished_end(all)
    if all != @unfinished {
      @line.redraw_after(all.trim_suffix(@unfinished), edit @output)
    }
  }

  if part.size == text.size { :all } else { :full(part.size) }
}

// Moves the oldest bytes that are waiting for the screen to `into`, and returns how many.
pub fn Tty.take_output(edit self, edit into: [u8]) -> Size { @output.drain(edit into) }

// Moves input to a job's buffer, if any is ready. A read gets at most one line, and what doesn't
// fit is kept for the next. After `:waiting`, the next call carries on with the same read.
pub fn Tty.read(edit self, job: Job, edit into: [u8], now: Moment) -> Reading {
  require into.size > 0

  if job != @foreground { return :background }
  if @input.has_line() {
    count = @input.read_line(edit into)
    return if count == 0 { :end_of_file } else { :bytes(count) }
  }

  match @mode {
    :cooked => :waiting(none)
    :raw(raw) => @read_raw(raw, edit into, now)
  }
}

fn Tty.read_raw(edit self, raw: Raw, edit into: [u8], now: Moment) -> Reading {
  if @deadline is none and raw.timeout is some(timeout) { @deadline = now + timeout }
  has_enough = @input.raw_size >= min(raw.enough, into.size) or @input.room() == 0
  is_due = @deadline is some(deadline) and now >= deadline
  if not has_enough and not is_due { return :waiting(@deadline) }

  @deadline = none
  count = @input.read_raw(edit into)
  if count == 0 { :timed_out } else { :bytes(count) }
}

// Gives up the read that's waiting, so that the next one gets its full timeout. An interrupt, a
// change of mode and a change of foreground each do this too.
pub fn Tty.cancel_read(edit self) { @deadline = none }
