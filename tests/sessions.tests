// Runs random sessions on both the package and the model.

import random { Rng }
import taxitty { Job, Outcome, Sizes, Stop }
import ./desk { Desk, booking, down, end, up }
import ./draws { any_mode, any_sequence, editing_keys, interrupt_keys, pick, stray_bytes, texts }
import ./model { Model }

const messages: List<Text> = ["> ", "free\n", "東\t:", "", "\u{1b}[32m>\u{1b}[0m "]

data Session { desk: Desk, model: Model, rng: Rng }

fn Session.press(edit self, key: u8) -> Outcome {
  var outcome = @desk.press(key)
  if outcome == :full(:output) {
    // The model hasn't seen the key, so this shows that the refusal changed nothing.
    @compare_pictures()
    outcome = @desk.press(key)
  }

  @follow(key, outcome)
  outcome
}

// Gives the model a key that the console has had.
fn Session.follow(edit self, key: u8, outcome: Outcome) {
  is_echo_lost = outcome is :interrupted(interrupt) and interrupt.is_echo_lost
  expect outcome == @model.press(key, is_echo_lost)
}

// Carries on after each key that stops the batch, as a caller should.
fn Session.paste(edit self, batch: [u8]) {
  var at = 0
  while at < batch.size {
    stop = @desk.tty.press_all(batch[at..])
    stop_at = if stop is some(early) { at + early.at } else { batch.size }
    for key in batch[at..stop_at] { expect @model.press(key, false) == :accepted }
    outcome = stop?.outcome else return
    if outcome == :full(:output) {
      _ = @press(batch[stop_at])
    } else {
      @follow(batch[stop_at], outcome)
    }

    at = stop_at + 1
  }
}

fn Session.write(edit self, text: Str) {
  count = if @desk.tty.write(text) is :full(written) { written } else { text.size }
  @model.write(text[..count])
}

fn Session.read(edit self, job: Job, size: Size) {
  var buffer = List.filled(size, u8(0))
  (reading, bytes) = @model.read(job, size, @desk.now)
  expect @desk.tty.read(job, edit buffer, @desk.now) == reading
  expect buffer == bytes + List.filled(size - bytes.size, u8(0))
}

fn Session.change_mode(edit self) {
  mode = any_mode(edit @rng)
  @desk.tty.set_mode(mode)
  @model.set_mode(mode)
}

fn Session.compare_pictures(edit self) { expect @desk.picture() == @model.picture() }

fn Session.step(edit self) {
  match @rng.below(125) {
    0..=34 => for key in pick(edit @rng, texts).bytes { _ = @press(key) }
    35..=41 => _ = @press(pick(edit @rng, stray_bytes))
    42..=43 => _ = @press(u8(@rng.below(256)))
    44..=64 => _ = @press(pick(edit @rng, editing_keys))
    65 => for _ in 0..=@rng.below(3) { _ = @press(pick(edit @rng, interrupt_keys)) }
    66..=90 => for key in any_sequence(edit @rng) {
      _ = @press(key)
      if @rng.chance(0.05) { @pause() }
    }
    else => @pause()
  }

  expect @desk.tty.half_typed() == if @model.mode is :cooked { @model.typed } else { [] }
  expect @desk.tty.cursor() == @model.cursor
}

// Does one of the things that can happen between two keys.
fn Session.pause(edit self) {
  match @rng.below(34) {
    0..=3 => @write(pick(edit @rng, messages))
    4..=18 => @read(@model.foreground, pick(edit @rng, [1, 2, 5, 64]))
    19..=20 => @read(Job(@rng.below(3)), 4)
    21..=25 => @desk.now += 1ms
    26..=29 => @change_mode()
    30 => {
      @model.set_foreground(Job(@rng.below(3)))
      @desk.tty.set_foreground(@model.foreground)
    }
    else => @compare_pictures()
  }
}

fn Session.new(seed: u64) -> Session {
  var rng = random.new(seed)
  line = 1 + rng.below(24)
  sizes = Sizes { line, input: line + 1 + rng.below(24) }
  Session { desk: Desk(sizes), model: Model { sizes, foreground: booking }, rng }
}

test "a console agrees with the model after every step" (seed: u64) {
  var session = Session(seed)
  for _ in 0..400 {
    session.step()
    session.compare_pictures()
  }
}

test "setting what's already set makes no difference, whenever it's done" (seed: u64) {
  var session = Session(seed)
  for _ in 0..400 {
    session.step()

    // The model isn't told of these.
    session.desk.tty.set_mode(session.model.mode)
    session.desk.tty.set_foreground(session.model.foreground)
    session.read(session.model.foreground, 64)
  }

  session.compare_pictures()
}

test "a console that's handed on is as good as new, whatever was done with it before" (seed: u64) {
  var session = Session(seed)
  for _ in 0..12 {
    if session.rng.chance(0.3) { session.write("a long report from the job\n".repeat(80)) }
    session.model.hand_on(Job(session.rng.below(3)))
    session.desk.hand_on(session.model.foreground)
    session.compare_pictures()
    for _ in 0..session.rng.below(60) { session.step() }
  }
}

test "it still agrees when a job keeps the output nearly full" (seed: u64) {
  var session = Session(seed)
  for _ in 0..5 {
    session.write("a long report from the job\n".repeat(80))
    for _ in 0..40 { session.step() }
    session.compare_pictures()
  }
}

test "the LF of an Enter is never refused, shown or read, whatever has happened since its CR" (
  seed: u64,
) {
  var session = Session(seed)
  for _ in 0..30 {
    for _ in 0..10 { session.step() }
    if session.model.mode is :raw(_) { continue }
    if session.press('\r') != :accepted { continue }
    for _ in 0..session.rng.below(6) { session.pause() }
    if session.rng.chance(0.3) { session.write("x".repeat(2000)) }

    var with_lf = copy session.desk, without_lf = copy session.desk
    if session.rng.chance(0.5) {
      expect with_lf.press('\n') == :accepted
    } else {
      expect with_lf.tty.press_all("\n") is none
    }

    expect with_lf.flush() == without_lf.flush()
    expect observe(edit with_lf) == observe(edit without_lf)
  }
}

test "a line gets all of a character or none, whatever happens between its bytes" (seed: u64) {
  var session = Session(seed)
  for _ in 0..100 {
    session.step()
    character = pick(edit session.rng, ["é", "\u{301}", "東", "🚕"])
    (before, cursor) = (copy session.desk.tty.half_typed(), session.desk.tty.cursor())
    var stays_cooked = session.model.mode is :cooked
    for key in character.bytes {
      if session.rng.chance(0.5) { _ = session.press(key) } else { session.paste([key]) }
      if session.rng.chance(0.5) { session.pause() }
      if session.model.mode is :raw(_) { stays_cooked = false }
    }

    after = session.desk.tty.half_typed()
    if stays_cooked {
      expect after == before or after == concat([before[..cursor], character, before[cursor..]])
    }
  }
}

test "a line of accents and stray bytes looks cleanly typed, wherever it's edited" (seed: u64) {
  var session = Session(seed)
  session.write("cab> ")
  for _ in 0..300 {
    match session.rng.below(10) {
      0..=2 => _ = session.press(pick(edit session.rng, stray_bytes + [0xf0, 0x9f]))
      3..=4 => session.paste(pick(edit session.rng, ["e", "\t", " ", "\u{301}", "東", "€"]))
      5 => _ = session.press(pick(edit session.rng, [0x7f, 0x7f, 0x17]))
      else => session.paste(concat([any_sequence(edit session.rng), down]))
    }

    session.compare_pictures()
    expect session.desk.tty.half_typed() == session.model.typed
    expect session.desk.tty.cursor() == session.model.cursor

    var clean = Desk()
    clean.write("cab> ")
    clean.enter(session.model.shown_line())
    clean.enter(end)  // This shows any last bytes that could still have made a character.
    expect session.desk.picture().replace("|", "").trim_end()
      == clean.picture().replace("|", "").trim_end()
  }
}

test "Up does what erasing the line and typing the last one would, or else nothing" (seed: u64) {
  var session = Session(seed)
  for _ in 0..40 {
    for _ in 0..8 { session.step() }
    if session.model.mode is :raw(_) { continue }
    line = session.model.entered else continue

    // Up's ESC ends any character that's arriving, as any other key would.
    _ = session.desk.flush()
    var escaped = copy session.desk
    before = escaped.shows_after("\u{1b}", is_batched: false)

    var with_up = copy session.desk, retyped = copy session.desk
    refused = with_up.type_in(up, is_batched: session.rng.chance(0.5)).refused
    if retyped.type_in(concat(["\u{15}", line, end]), is_batched: false).refused.is_empty() {
      expect refused == [] and with_up.picture() == retyped.picture()
      expect observe(edit with_up) == observe(edit retyped)
    } else if refused.is_empty() {
      // A stray first byte can't be typed without room for the rest of its character.
      expect line.utf8() is none and with_up.tty.half_typed() == line
    } else {
      expect refused == [('A', :input)] and with_up.picture() == before
      expect with_up.tty.half_typed() == session.desk.tty.half_typed()
    }
  }
}

// Returns `size` bytes of text, in runs of one kind, with a few mistakes erased along the way.
fn Session.long_text(edit self, size: Size) -> List<u8> {
  longest_run = pick(edit @rng, [1, 20, 300])
  var text = List<u8>()
  while text.size < size {
    text.extend(pick(edit @rng, texts).repeat(1 + @rng.below(longest_run)))
    if @rng.chance(0.1) { text.push(pick(edit @rng, stray_bytes + [0x7f, 0x08])) }
  }

  text[..size]
}

test "it agrees on long lines, typed or pasted" (seed: u64) {
  set_time_limit(120s)
  var rng = random.new(seed)
  line = [63, 64, 255, 256, 512, 25 + rng.below(700)][rng.below(6)]
  sizes = Sizes { line, input: line + 1 + rng.below(3) * rng.below(2 * line) }
  var session = Session { desk: Desk(sizes), model: Model { sizes, foreground: booking }, rng }
  for _ in 0..8 {
    text = session.long_text(pick(edit session.rng, [line / 3, line - 1, line + 2]))
    if session.rng.chance(0.5) {
      session.paste(text)
    } else {
      is_screen_prompt = session.rng.chance(0.5)
      for key in text {
        _ = session.press(key)
        if is_screen_prompt { _ = session.desk.flush() }
      }
    }

    for _ in 0..12 { session.step() }
    session.compare_pictures()
    if session.rng.chance(0.5) { session.read(session.model.foreground, line + 1) }
  }

  while not session.model.lines.is_empty() { session.read(session.model.foreground, line + 1) }
}

test "a batch has the same effect as its keys, pressed one at a time" (seed: u64) {
  var session = Session(seed)
  for _ in 0..40 {
    for _ in 0..5 { session.step() }
    if session.rng.chance(0.2) { session.write("a long report from the job\n".repeat(80)) }
    var batch = List<u8>()
    for _ in 0..session.rng.below(6) {
      batch.extend(pick(edit session.rng, texts).repeat(session.rng.below(5)))
      if session.rng.chance(0.3) { batch.extend(any_sequence(edit session.rng)) }
      if session.rng.chance(0.3) {
        batch.push(pick(edit session.rng, editing_keys + interrupt_keys))
      }
    }

    var batched = copy session.desk, single = copy session.desk
    expect batched.tty.press_all(batch) == press_each(edit single, batch)
    expect batched.flush() == single.flush()
    expect observe(edit batched) == observe(edit single)
  }
}

fn press_each(edit desk: Desk, batch: [u8]) -> Stop? {
  for at, key in batch {
    outcome = desk.press(key)
    if outcome != :accepted { return Stop { at, outcome } }
  }

  none
}

// Returns what a console shows as its line is edited, and then all that can be read from it.
fn observe(edit desk: Desk) -> List<Text> {
  for key in "\u{7f}\t\u{17}\n".bytes { _ = desk.press(key) }
  desk.tty.set_mode(:cooked)
  var seen: List<Text> = [desk.flush()]
  while seen.last() != "<waiting>" { seen.push(desk.read()) }
  seen
}
