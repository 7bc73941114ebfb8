// The calls that take keys, and the route that can handle any key in any state.

part of taxitty

// Handles one byte from the keyboard.
pub inline fn Tty.press(edit self, key: u8) -> Outcome {
  // An interrupt key always signals, however full the buffers are, and no other key does.
  claim (result is :interrupted(_))
    == (key is 0x03 | 0x1c | 0x1a and not (old @mode is :raw(raw) and raw.passes_interrupts))

  claim if result is :interrupted(sent) { sent.job == old @foreground and @pending().size == 0 }
  claim if result is :full(_) { @pending() == (old self).pending() }
  claim if result is not :interrupted(_) { @state().deadline == (old @state()).deadline }

  // An accepted key goes in at the cursor, or in raw mode behind all the others. Only cooked mode's
  // own keys do anything else, and the LF of an Enter is one of those even if the mode has changed.
  spec before = (old self).pending()
  spec start = old @state()
  claim if result is :accepted {
    match key {
      '\n' if (old @state()).is_after_cr => @pending() == before
      _ if old @mode is :raw(_) => @pending() == before + [key]
      '\r' | '\n' => @pending() == before + ['\n']
      0x04 => @pending() == before
      _ if start.is_erase(key) =>
        @input.unread().finished == start.unread.finished and @state().is_cut_from(start)
      _ if start.is_recall(key) => @input.unread().finished == start.unread.finished
        and @half_typed() == start.last_line
        and @cursor() == start.last_line.size
      _ if start.is_in_sequence(key) => @pending() == before
      else => @input.unread().finished == start.unread.finished
        and @half_typed() == start.line_with([key])
        and @cursor() == start.cursor() + 1
    }
  }

  // Only an Enter that passes on some text in cooked mode changes what Up brings back.
  spec enters_text = key is '\r' | '\n' and result is :accepted and start.half_typed().size > 0
  claim @state().last_line == if enters_text { start.half_typed() } else { start.last_line }

  // A full line never holds up a sequence. Nor does a full input, unless Up's line and its newline
  // don't fit behind the unread lines. A full output changes nothing.
  claim if start.is_in_sequence(key) {
    if start.is_recall(key) and start.unread.with_typed([]).room() <= start.last_line.size {
      result is :full(:input | :output)
    } else {
      result is :accepted | :full(:output)
    }
  }

  claim if result == :full(:output) { @state() == start }

  // Nobody gets stuck. Once the output has been collected, it has room for any key, and a line
  // that's been started can be entered or erased.
  claim if (old @state()).output.size == 0 { result != :full(:output) }
  claim if key is '\r' | '\n' | 0x04 | 0x08 | 0x7f | 0x17 | 0x15 and (old @half_typed()).size > 0 {
    is_nothing_behind = key is 0x08 | 0x7f | 0x17 and start.cursor() == 0
    result == :full(:output)
      or (result is :accepted
        and (is_nothing_behind or @half_typed().size < start.half_typed().size))
  }

  // What's typed in raw mode, such as a card's number, is never shown.
  claim if old @mode is :raw(_) { @state().output == (old @state()).output }

  // This gives the exact rules for refusing a key, echoing it and erasing.
  claim result == (old @state()).outcome(key) and @state() == (old @state()).after_key(key)
  claim never allocates
  claim never panics except [row_is_too_long]
  claim terminates

  // Without these, the search is too long for a caller's release to be sure of it.
  proof {
    presses.only_enter_is_remembered(@state(), key)
    presses.drained_output_has_room(@state(), key)
    presses.other_keys_keep_input(@state(), key)
    presses.erase_cuts_line(@state(), key)
    presses.text_goes_in_at_cursor(@state(), key)
  }

  if @accept_into_empty_output(key) { return :accepted }
  is_accepted = if key >= 0x80 { @accept_character_byte(key) } else { @accept_behind_output(key) }
  if is_accepted { :accepted } else { @press_without_shortcuts(key) }
}

// Presses keys in order, until one is refused or interrupts. Returns none if all were accepted.
// It has the same effect as calling `press` on each, but copies plain text a block at a time.
pub fn Tty.press_all(edit self, batch: [u8]) -> Stop? {
  claim if result is some(stop) and stop.outcome is :interrupted(sent) {
    sent.job == old @foreground
  }

  // The keys up to the stop do just what they would one at a time.
  spec start = old @state()
  claim if result is some(stop) {
    stop.at < batch.size
      and stop.outcome is not :accepted
      and accepts(start, batch, stop.at)
      and stop.outcome == after_keys(start, batch, stop.at).outcome(batch[stop.at])
      and @state() == after_keys(start, batch, stop.at + 1)
  } else {
    leads_to(start, batch, batch.size, @state())
  }

  // It never goes past an interrupt key, and signals if it stops at one.
  claim every at in 0..(result?.at else batch.size) { signal_of(batch[at], start.mode) is none }
  claim if result is some(stop) {
    (stop.outcome is :interrupted(_)) == (signal_of(batch[stop.at], start.mode) is not none)
  }

  // Pasted text with no editing keys arrives once and in order, as far as it fits.
  claim if (every key in batch { is_passed_on(key, start) })
      and not (result is some(stop) and stop.outcome is :interrupted(_)) {
    @pending()
      == (old self).pending() + without_late_lf(batch[..(result?.at else batch.size)], start)
  }

  claim never allocates
  claim never panics except [row_is_too_long]
  claim terminates

  var at = 0
  while at < batch.size {
    invariant leads_to(start, batch, at, @state())

    count = if not @is_at_rest() {
      0
    } else if @mode is :raw(raw) {
      @accept_raw_run(batch[at..], raw)
    } else {
      @accept_cooked_run(batch[at..])
    }

    proof batches.runs_join(start, batch, at, count)
    at += count
    if at == batch.size { break }
    proof batches.text_arrives_in_order(start, batch, at)
    if @is_editing or not @accept_behind_output(batch[at]) {
      outcome = @press_without_shortcuts(batch[at])
      if outcome is not :accepted { return Stop { at, outcome } }
    }

    at += 1
  }

  proof batches.text_arrives_in_order(start, batch, at)
  none
}

// Acts on any key, in any state, and notes what it leaves for the next one.
fn Tty.press_without_shortcuts(edit self, key: u8) -> Outcome {
  claim result == (old @state()).outcome(key) and @state() == (old @state()).after_key(key)

  // This keeps the search short enough for a caller's release.
  proof presses.cr_bears_only_on_lf(@state(), key)
  follows_cr = replace(edit @is_after_cr, false)
  outcome: Outcome = if key == '\n' and follows_cr { :accepted } else { @route_by_mode(key) }

  if (@is_editing or key == 0x1b) and @mode is :cooked and outcome != :full(:output) {
    @follow_sequence(key)
  }

  // A refused key doesn't part a CR from its LF, and a full output changes nothing at all.
  if outcome is :full(buffer) {
    @is_after_cr = follows_cr
    if buffer is not :output and @mode is :cooked {
      size = if @is_rest_of_refused(key) { @bytes_to_refuse } else { keys.character_size(key) }
      (@bytes_to_refuse, @refused_by) = (size - 1, buffer)
    }
  } else {
    (@is_after_cr, @bytes_to_refuse) = (key == '\r' and @mode is :cooked, 0)
  }

  outcome
}

// Acts on any key but the LF of an Enter, and leaves the noting to its caller.
fn Tty.route_by_mode(edit self, key: u8) -> Outcome {
  proved require not @is_after_cr
  claim result == (old @state()).outcome(key)
    and @state() == (old @state()).after_strays_and_action(key)
  claim if key == '\r' and result is not :full(_) { @half_typed().size == 0 }

  match @mode {
    :cooked if @unshown > 0 => @act_mid_character(key)
    :cooked => @act_on_cooked_key(key)
    :raw(raw) => @act_on_raw_key(key, raw)
  }
}

// Passes a key on as it is, unless it interrupts.
fn Tty.act_on_raw_key(edit self, key: u8, raw: Raw) -> Outcome {
  proved require @mode == :raw(raw), not @is_after_cr
  claim result == (old @state()).outcome(key)
    and @state() == (old @state()).after_strays_and_action(key)

  if keys.action(key) is :signal(signal) and not raw.passes_interrupts {
    return @interrupt(key, signal)
  }

  if @input.room() == 0 { return :full(:input) }
  @input.push(key)
  :accepted
}

// Does what a key is bound to do, when no character is arriving.
fn Tty.act_on_cooked_key(edit self, key: u8) -> Outcome {
  proved require @mode is :cooked, not @is_after_cr, @unshown == 0
  claim result == (old @state()).outcome(key)
    and @state() == (old @state()).after_strays_and_action(key)

  has_room = @output.room() >= max_echo_size
  if has_room and @sequence.takes(key) { return :accepted }
  if has_room and @sequence.ended_by(key) is some(command) { return @obey(command) }
  match keys.action(key) {
    :signal(signal) => @interrupt(key, signal)
    _ if not has_room => :full(:output)
    :insert => @insert(key)
    :enter => @finish_line(has_newline: true)
    :end_input => @finish_line(has_newline: false)
    :erase(extent) => @erase(extent)
  }
}

// Does what a whole key sequence asks for.
fn Tty.obey(edit self, command: Command) -> Outcome {
  proved require @mode is :cooked, @output.room() >= max_echo_size, not @is_after_cr
  proved require @unshown == 0

  match command {
    :move(motion) => @move(motion)
    :erase_ahead => {
      start = @shown_cursor()
      @erase_between(start, @line.destination(@input.typed(), start, :right))
    }
    :recall if not @last_line.text().is_empty() => @recall()
    :recall | :unknown => {
      @output.ring_bell()
      :accepted
    }
  }
}

fn Tty.interrupt(edit self, key: u8, signal: Signal) -> Outcome {
  proved require key is 0x03 | 0x1c | 0x1a, @unshown == 0

  // The room for the echo can only have been used if the cursor is at the line's end already.
  is_echo_lost = @mode is :cooked and not @has_room_to_show_interrupt()
  if is_echo_lost {
    @line.start_after(@input.typed())
  } else if @mode is :cooked {
    @move_to_end()
    @output.show_interrupt(key)
    @line.start_at(0)
  }

  @input.clear()
  @unfinished.forget()
  @overdraft = 0
  @cancel_read()
  :interrupted(Interrupt { job: @foreground, signal, is_echo_lost })
}

// Tells both the typist and the caller that a key didn't fit.
fn Tty.refuse(edit self, buffer: Buffer) -> Outcome {
  proved require @output.room() >= max_echo_size

  @output.ring_bell()
  :full(buffer)
}
