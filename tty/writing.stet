// Showing a job's text, and collecting what's waiting for the screen.

part of taxitty

// Sends a job's text, such as a prompt, to the screen. Each newline becomes CR LF. A half-typed
// line is moved to the end of the text, so that it stays in one piece, and the cursor keeps its
// place in it. Text that doesn't fit is cut between rows, unless a row has more than 1,000 bytes. A
// sequence such as ESC [32m takes no columns. If the text ends inside one, that part counts as
// taken, and waits for the next write. An interrupt or a change of foreground drops it.
pub fn Tty.write(edit self, text: Str) -> Written {
  // The screen is sent just the part of the text that the caller is told of.
  claim match result {
    :all => @state() == (old @state()).after_write(text)
    :full(count) =>
      count < text.size and @state() == (old @state()).after_write(text.bytes[..count])
  }

  // Text is only refused if there's no room for it, and a drained output always takes some.
  claim if with_returns(text).size <= (old @state()).room_to_write() { result is :all }
  claim if result is :full(count) {
    no_more_rows_fit(text, count, (old @state()).room_to_write())
  }

  claim if (old @state()).output.size == 0 { result != :full(0) }
  claim if (old @state()).output.size == 0 and text.size <= 500 { result is :all }

  // The caller can always slice off the rest.
  claim if result is :full(count) { text.bytes.is_boundary(count) }

  // Nothing that's typed can land inside a row of up to 1,000 bytes, since one is never cut.
  claim if result is :full(count) and count > 0 and text[count - 1] != '\n' {
    text.size > 1000 and every at in 0..max(count, 1001) { text[at] != '\n' }
  }

  claim never allocates
  claim never panics except [row_is_too_long]
  claim terminates

  aside = @set_character_aside()
  room = @room_to_write() - aside.size
  prove room == (old @state()).room_to_write()
  proof echoes.returns_at_most_double(text)
  part = next_piece(text, room)
  if not part.is_empty() { @send(part) }
  @put_character_back(aside)
  if part.size == text.size { :all } else { :full(part.size) }
}

// The room for a job's text, after what was unfinished and before the line is drawn again.
inline fn Tty.room_to_write(self) -> Int {
  redraw_size = @line.redraw_size(@half_typed(), 0, @cursor())
  @output.room() + @next_overdraft() - @unfinished.text().size - redraw_size
}

// A write begins with what the last one left unfinished, but an output that's been collected has to
// take as much text as ever. So a write to that may overdraw by the unfinished bytes, and the
// reserve has `max_unfinished` bytes to cover it. The overdraft stands until the next write or
// interrupt, so that `has_room_to_show_interrupt` doesn't count it against the interrupt's echo.
inline fn Tty.next_overdraft(self) -> Size {
  claim result == @state().next_overdraft()

  if @output.size() == 0 { @unfinished.text().size } else { 0 }
}

// The reserve has room for this, unless an earlier interrupt or change to raw mode has used it.
inline fn Tty.has_room_to_show_interrupt(self) -> Bool { @output.room() + @overdraft >= 0 }

// Sends what was unfinished and then `text`, apart from what's unfinished now. That goes where the
// line is, and the line is typed again after it.
inline fn Tty.send(edit self, text: [u8]) {
  proved require text.size > 0, with_returns(text).size <= @state().room_to_write()
  proved require @unshown == 0
  claim @state() == (old @state()).after_write(text)

  overdraft = @next_overdraft()
  size = @unfinished.ready_size(text)
  if size > 0 {
    typed = if @mode is :cooked { @input.typed() } else { [] }
    cursor = @cursor()
    if not typed.is_empty() { @line.clear_from_screen(typed, 0, cursor, edit @output) }
    @line.start_at(@unfinished.send(text, size, @line.start_column, edit @output))
    if not typed.is_empty() { @line.retype(typed, 0, cursor, edit @output) }
  }

  @unfinished.keep_rest(text, size)
  @overdraft = overdraft
}

// Moves the oldest bytes that are waiting for the screen to `into`, and returns how many.
pub inline fn Tty.take_output(edit self, edit into: [u8]) -> Size {
  // The screen gets the oldest bytes, as many as fit, and just those are removed.
  spec waiting = (old @state()).output
  claim result == min(waiting.size, into.size) and into == waiting[..result] + (old into)[result..]
  claim @state() == (old @state()).after_collecting(into.size)
  claim never allocates
  claim never panics
  claim terminates

  @output.drain(edit into)
}
