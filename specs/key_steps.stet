// The steps that a key passes through. Each of these adds to the one below it.
//
// `outcome`                  A character that's arriving is carried on, or shown as strays first.
// `outcome_ignoring_strays`  The key signals, or else needs room for what it's bound to do.
//
// `after_key`                The key leaves a CR, a refusal or a sequence for the next one.
// `after_strays_and_action`  A character that the key cuts short is shown as strays first.
// `after_action_or_refusal`  A key that signals flushes the input, and one that's refused rings.
// `after_bound_action`       A key that's accepted does what it's bound to do.

part of state

// Whether a key is the second half of an Enter.
pub spec fn State.ends_enter(self, key: u8) -> Bool { key == '\n' and @is_after_cr }

spec fn State.is_mid_character(self, key: u8) -> Bool {
  @unshown > 0 and @mode is :cooked and not @ends_enter(key)
}

// What becomes of a key. One that doesn't carry on a character gives that up first.
pub spec fn State.outcome(self, key: u8) -> Outcome {
  if not @is_mid_character(key) { return @outcome_ignoring_strays(key) }
  redraw_size = if @after_cursor == 0 { 0 } else { 8 * @unshown + 16 * @after_cursor }
  size = longest_echo + @unshown + redraw_size
  if @output_room() < size and signal_of(key, @mode) is none { return :full(:output) }
  if @continues_character(key) { return @text_outcome(key) }
  @after_giving_up(key).outcome_ignoring_strays(key)
}

// What becomes of a key when there are no strays to show before it.
pub spec fn State.outcome_ignoring_strays(self, key: u8) -> Outcome {
  if @ends_enter(key) { return :accepted }
  if signal_of(key, @mode) is some(signal) {
    is_echo_lost = @mode is :cooked and @output_room() + @overdraft < 0
    return :interrupted(Interrupt { job: @foreground, signal, is_echo_lost })
  }

  if @mode is :raw(_) { return @if_input_holds(1) }

  // Every key needs room for the longest echo that a byte of text can have.
  if @output_room() < longest_echo { return :full(:output) }
  if @is_in_sequence(key) {
    return match command_of(@sequence, key) {
      some(:move(motion)) => @if_output_holds(@room_to_move(motion))
      some(:erase_ahead) => @if_output_holds(@room_to_cut(@shown_cursor(), @destination(:right)))
      _ if @is_recall(key) => @recall_outcome()
      else => :accepted
    }
  }

  if extent_of(key) is some(extent) { return @if_output_holds(@room_to_erase(extent)) }
  if key is '\r' | '\n' | 0x04 {
    if @unread.room() < 1 { return :full(:input) }
    if @after_cursor == 0 { return :accepted }
    return @if_output_holds(@room_to_move(:end) + longest_echo)
  }

  @text_outcome(key)
}

// All that a key does, including how it bears on the next one.
pub spec fn State.after_key(self, key: u8) -> State {
  claim result.mode == @mode and result.foreground == @foreground

  is_cr = key == '\r' and @mode is :cooked
  is_after_cr = if @outcome(key) is :full(_) { @is_after_cr } else { is_cr }
  is_followed = @mode is :cooked and @outcome(key) != :full(:output)
  sequence = if is_followed { extended(@sequence, key) } else { @sequence }
  State { ..@after_strays_and_action(key), is_after_cr, refusal: @refusal_after(key), sequence }
}

spec fn State.refusal_after(self, key: u8) -> (Buffer, Int)? {
  :full(buffer) = @outcome(key) else return none
  if buffer is :output { return @refusal }
  due = if @refusal is some((_, left)) and key is 0x80..=0xbf { left } else { announced_size(key) }
  if @mode is :cooked and due > 1 { (buffer, due - 1) } else { none }
}

// Shows any strays, and then acts on the key. If the output is full, it does neither.
pub spec fn State.after_strays_and_action(self, key: u8) -> State {
  claim result.mode == @mode and result.foreground == @foreground and result.refusal == @refusal
  claim result.sequence == @sequence and result.is_after_cr == @is_after_cr

  if not @is_mid_character(key) { return @after_action_or_refusal(key) }
  if @outcome(key) == :full(:output) { return self }
  if @continues_character(key) { return @after_action_or_refusal(key) }
  @after_giving_up(key).after_action_or_refusal(key)
}

// Does what the key's outcome calls for. Only a full line or input in cooked mode rings the bell.
pub spec fn State.after_action_or_refusal(self, key: u8) -> State {
  match @outcome_ignoring_strays(key) {
    :accepted => @after_bound_action(key)
    :interrupted(_) => @after_interrupt(key)
    :full(:output) => self
    :full(_) => if @mode is :cooked { State { ..self, output: @output + [0x07] } } else { self }
  }
}

// Does what an accepted key is bound to do.
spec fn State.after_bound_action(self, key: u8) -> State {
  if @ends_enter(key) { return self }
  if @mode is :raw(_) { return State { ..self, unread: @unread.after_typing([key]) } }
  if @is_in_sequence(key) {
    return match command_of(@sequence, key) {
      some(:move(motion)) => @after_moving(motion)
      some(:erase_ahead) => @after_cutting(@shown_cursor(), @destination(:right))
      _ if @is_recall(key) => @after_recalling()
      some(:recall | :unknown) => State { ..self, output: @output + [0x07] }
      none => self
    }
  }

  if extent_of(key) is some(extent) { return @after_erasing(extent) }
  match key {
    '\r' | '\n' => {
      unread = @unread.after_typing(['\n']).after_finishing()
      last_line = if @half_typed().size > 0 { @half_typed() } else { @last_line }
      output = @at_end().output + ['\r', '\n']
      State { ..@at_end(), unread, start_column: 0, output, last_line }
    }
    0x04 => State { ..@at_end(), unread: @unread.after_finishing(), start_column: @end_column() }
    else => @after_text_key(key)
  }
}
