// A slow, plain line discipline to compare the package with. It never rubs anything out: its
// picture is whatever was finished, and then the surviving line, drawn afresh.

import taxitty { Interrupt, Job, Mode, Outcome, Reading, Signal, Sizes }
import unicode
import ./screen { Screen }

pub data Model {
  sizes: Sizes,
  foreground: Job,
  mode: Mode = :cooked,
  lines: List<List<u8>> = [],
  is_first_line_started: Bool = false,
  // The half-typed line, or the raw bytes.
  typed: List<u8> = [],
  // How many bytes of the half-typed line are before the cursor.
  cursor: Int = 0,
  // The last keys, while they're the start of a character that isn't shown yet.
  arriving: List<u8> = [],
  // The last line that Enter passed on, apart from empty ones.
  entered: List<u8>? = none,
  read_began: Moment? = none,
  finished: Screen = Screen {},
  // The last key that wasn't refused, and the mode that it was typed in.
  last_taken: (u8, Mode)? = none,
  // The bytes so far of the last key or character, if it was refused in cooked mode, and why.
  refused: List<u8> = [],
  report: Outcome = :accepted,
  // What has come after an ESC, while that could still be a key sequence.
  after_escape: Text? = none,
}

// A character as the typist sees it: with its accents, and in the form that it's shown in.
data Glyph { start: Int, shown: Text }

fn glyphs(line: [u8]) -> List<Glyph> {
  var all = List<Glyph>(), at = 0
  while at < line.size {
    (c, size) = line.decode_char(at) else ('?', 1)
    if c == '\t' {
      all.push(Glyph { start: at, shown: "\t" })
    } else if Int(c) < 32 or Int(c) == 127 {
      all.push(Glyph { start: at, shown: "^{Char(u8((Int(c) + 64) % 128))}" })
    } else if c.is_unsafe_to_print() or (at == 0 and unicode.char_width(c) == 0) {
      all.push(Glyph { start: at, shown: "?" })
    } else if unicode.char_width(c) == 0 {
      all[all.size - 1].shown.push_char(c)
    } else {
      all.push(Glyph { start: at, shown: "{c}" })
    }

    at += size
  }

  all
}

fn announced(first: u8) -> Int {
  if first is 0xc2..=0xf4 { (~first).leading_zeros() } else { 1 }
}

// Whether more bytes could make these into one character.
pub fn is_partial(bytes: [u8]) -> Bool {
  [u8(0x80), 0xbf].any(next => {
    concat([bytes, [next, next, next]]).decode_char(0) is some((_, size)) and size > bytes.size
  })
}

// A character that's typed just before a stray byte or an accent is shown as it arrives.
pub fn starts_oddly(bytes: [u8]) -> Bool {
  (c, size) = bytes.decode_char(0) else return not bytes.is_empty()
  size > 1 and unicode.char_width(c) == 0
}

fn Model.screen(self) -> Screen {
  var screen = copy @finished
  if @mode is :cooked {
    for glyph in glyphs(@typed) { screen.show(glyph.shown) }
  }

  screen
}

pub fn Model.shown_line(self) -> List<u8> { @typed[..@cursor - @arriving.size] + @typed[@cursor..] }

pub fn Model.picture(self) -> Text {
  if @arriving.is_empty() { return @whole_picture() }
  Model { ..self, typed: @shown_line(), cursor: @cursor - @arriving.size }.whole_picture()
}

fn Model.whole_picture(self) -> Text {
  var screen = @screen(), up_to_cursor = copy @finished
  if @mode is :cooked {
    for glyph in @glyphs_before() { up_to_cursor.show(glyph.shown) }
    screen.column = up_to_cursor.column
  }

  screen.picture()
}

// A character that the cursor is inside counts as before it.
fn Model.glyphs_before(self) -> List<Glyph> {
  glyphs(@typed).filter(glyph => glyph.start < @cursor)
}

fn Model.glyphs_after(self) -> List<Glyph> {
  glyphs(@typed).filter(glyph => glyph.start >= @cursor)
}

// Where the cursor is after it has passed `count` characters.
fn Model.ahead(self, count: Int) -> Int { @glyphs_after().get(count)?.start else @typed.size }

fn Model.back(self, count: Int) -> Int { @glyphs_before().last_items(count).first()?.start else 0 }

// How many of these characters are blanks and then a word.
fn word_size(passed: [Glyph]) -> Int {
  var has_seen_word = false
  for count, glyph in passed {
    is_blank = glyph.shown.starts_with(" ") or glyph.shown.starts_with("\t")
    if is_blank and has_seen_word { return count }
    if not is_blank { has_seen_word = true }
  }

  passed.size
}

fn Model.word_start(self) -> Int { @back(word_size(@glyphs_before().reversed())) }

pub fn Model.write(edit self, text: Str) { @finished.show(text.replace("\n", "\r\n")) }

fn Model.has_room(self, size: Int) -> Bool {
  @lines.size - Int(@is_first_line_started) < @sizes.input
    and @lines.sum(line => line.size) + @typed.size + size <= @sizes.input
}

// The model's screen is never behind, so it's told when an interrupt's echo was lost.
pub fn Model.press(edit self, key: u8, is_echo_lost: Bool) -> Outcome {
  if key is 0x80..=0xbf and @refused.first() is some(first) and @refused.size < announced(first) {
    @refused.push(key)
    return @report
  }

  ends_enter = key == 10 and @last_taken is some((13, :cooked))
  outcome: Outcome = if ends_enter { :accepted } else { @handle(key, is_echo_lost) }
  if outcome is not :full(_) { @last_taken = (key, @mode) }
  @refused = if outcome is :full(_) and @mode is :cooked { [key] } else { [] }
  @report = outcome
  outcome
}

// Returns what becomes of a key that's part of a sequence. Any other drops what came of one.
fn Model.follow_sequence(edit self, key: u8) -> Outcome? {
  earlier = @after_escape.take()
  if key == 27 {
    @after_escape = ""
    return :accepted
  }

  name = earlier else return none
  if (name == "" and key == '[') or (name != "" and 0x20 <= key <= 0x3f) {
    @after_escape = "{name}{Char(key)}"
    return :accepted
  }

  if name == "" or not (0x40 <= key <= 0x7e) { return none }
  match "{name}{Char(key)}"[..] {
    "[D" => @cursor = @back(1)
    "[C" => @cursor = @ahead(1)
    "[1;5D" => @cursor = @word_start()
    "[1;5C" => @cursor = @ahead(word_size(@glyphs_after()))
    "[H" | "[1~" => @cursor = 0
    "[F" | "[4~" => @cursor = @typed.size
    "[3~" => @erase(@ahead(0), @ahead(1))
    "[A" => if @entered is some(line) {
      if not @has_room(line.size + 1 - @typed.size) { return :full(:input) }
      (@typed, @cursor) = (line, line.size)
    }
    else => {}
  }

  :accepted
}

fn Model.handle(edit self, key: u8, is_echo_lost: Bool) -> Outcome {
  arrived = replace(edit @arriving, []) + [key]
  if @mode is :cooked and @follow_sequence(key) is some(outcome) { return outcome }
  signal: Signal? = match key {
    3 => :interrupt
    28 => :quit
    26 => :suspend
    else => none
  }

  if signal is some(sent) and not (@mode is :raw(raw) and raw.passes_interrupts) {
    @typed.push(key)
    if not is_echo_lost and @mode is :cooked {
      @finished = @screen()
      @write("\n")
    }

    (@lines, @typed, @cursor, @is_first_line_started, @read_began) = ([], [], 0, false, none)
    return :interrupted(Interrupt { job: @foreground, signal: sent, is_echo_lost })
  }

  if @mode is :raw(_) {
    if not @has_room(1) { return :full(:input) }
    @typed.push(key)
    return :accepted
  }

  match key {
    8 | 127 => @erase(@back(1), @ahead(0))
    23 => @erase(@word_start(), @ahead(0))
    21 => @erase(0, @typed.size)
    4 | 10 | 13 => {
      if not @has_room(1) { return :full(:input) }
      @finished = @screen()
      if key != 4 {
        if not @typed.is_empty() { @entered = @typed }
        @typed.push('\n')
        @write("\n")
      }

      @lines.push(replace(edit @typed, []))
      @cursor = 0
    }
    else => {
      if @typed.size + announced(key) > @sizes.line { return :full(:line) }
      if not @has_room(announced(key) + 1) { return :full(:input) }
      @typed.insert(@cursor, key)
      @cursor += 1
      if not starts_oddly(@typed[@cursor..]) {
        if is_partial(arrived) {
          @arriving = arrived
        } else if is_partial([key]) {
          @arriving = [key]
        }
      }
    }
  }

  :accepted
}

fn Model.erase(edit self, start: Int, end: Int) {
  @typed.remove_range(start, end)
  @cursor = start
}

pub fn Model.set_mode(edit self, mode: Mode) {
  @finished = if mode is :raw(_) { @screen() } else { @finished }
  if @mode is :raw(_) and mode is :cooked and not @typed.is_empty() {
    @lines.push(replace(edit @typed, []))
  }

  if mode != @mode {
    (@read_began, @refused, @after_escape, @cursor, @arriving) = (none, [], none, 0, [])
  }

  @mode = mode
}

pub fn Model.set_foreground(edit self, job: Job) {
  if job != @foreground { @read_began = none }
  @foreground = job
}

// Only the screen outlasts a handover, and an Enter that still awaits its LF.
pub fn Model.hand_on(edit self, job: Job) {
  self = Model { sizes: @sizes, foreground: job, finished: @finished, last_taken: @last_taken }
}

// Returns the answer, and the bytes that go with it.
pub fn Model.read(edit self, job: Job, size: Size, now: Moment) -> (Reading, List<u8>) {
  if job != @foreground { return (:background, []) }
  if not @lines.is_empty() {
    bytes = take_first(edit @lines[0], size)
    @is_first_line_started = not @lines[0].is_empty()
    if not @is_first_line_started { _ = @lines.remove(0) }
    return (if bytes.is_empty() { :end_of_file } else { :bytes(bytes.size) }, bytes)
  }

  :raw(raw) = @mode else return (:waiting(none), [])
  began = @read_began else now
  @read_began = began
  if [raw.enough, size, @sizes.input].all(wanted => @typed.size < wanted) {
    timeout = raw.timeout else return (:waiting(none), [])
    if now - began < timeout { return (:waiting(began + timeout), []) }
  }

  @read_began = none
  bytes = take_first(edit @typed, size)
  (if bytes.is_empty() { :timed_out } else { :bytes(bytes.size) }, bytes)
}

fn take_first(edit bytes: List<u8>, most: Size) -> List<u8> {
  rest = bytes.split_off(min(most, bytes.size))
  replace(edit bytes, rest)
}
