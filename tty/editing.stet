// What cooked mode's keys do to the half-typed line and the cursor.

part of taxitty

// How many more bytes of text the input has room for, apart from the newline.
fn Tty.room_for_text(self) -> Int { @input.room() - 1 }

fn Tty.room_in_line(self) -> Int { @line.capacity() - @input.typed_size() }

fn Tty.insert(edit self, key: u8) -> Outcome {
  require @mode is :cooked
  proved require @output.room() >= max_echo_size, not @is_after_cr
  proved require @unshown == 0 or @output.room() >= @mid_character_size()

  spec before = old @state()
  claim result == before.text_outcome(key)
  claim @state() == match result {
    :accepted => before.after_text_key(key)
    :full(:output) => before
    else => State { ..before, output: before.output + [0x07] }
  }

  // A character is kept or refused whole, so its first byte decides for all of them.
  if @is_rest_of_refused(key) { return @refuse(@refused_by) }
  size = keys.character_size(key)
  if @room_in_line() < size { return @refuse(:line) }
  if @room_for_text() < size { return @refuse(:input) }
  if @unshown > 0 or @starts_unshown(key) {
    @add_to_character(key)
    return :accepted
  }

  if @after_cursor > 0 { return @insert_within(key) }
  @input.push(key)
  @line.echo(@input.typed(), @input.typed_size() - 1, edit @output)
  :accepted
}

// A byte can join or split the character that it lands in, and move each later tab. So all of that
// is taken off the screen, and typed again.
fn Tty.insert_within(edit self, key: u8) -> Outcome {
  proved require @mode is :cooked, @after_cursor > 0, @room_in_line() > 0, @room_for_text() > 0
  proved require @unshown == 0

  spec before = old @state()
  claim result == before.if_output_holds(before.room_to_insert())
  claim @state() == if result is :accepted { before.after_inserting(key) } else { before }

  text = @input.typed()
  cursor = @cursor()
  start = @line.boundary_before(text, cursor)
  if @output.room() < @line.redraw_size(text, start, cursor) + max_echo_size {
    return :full(:output)
  }

  @line.clear_from_screen(text, start, cursor, edit @output)
  @input.insert(cursor, [key])
  prove @input.unread().typed[..start] == before.unread.typed[..start]
  @line.retype(@input.typed(), start, cursor + 1, edit @output)
  :accepted
}

// An edit can leave the cursor inside a character. It's then shown at that character's end, and a
// move or an erase starts from there.
fn Tty.shown_cursor(self) -> Size {
  proved require @mode is :cooked
  claim result == @state().shown_cursor()

  @line.boundary_from(@input.typed(), @cursor())
}

fn Tty.move(edit self, motion: Motion) -> Outcome {
  proved require @mode is :cooked, @unshown == 0

  spec start = old @state()
  claim result == start.if_output_holds(start.room_to_move(motion))
  claim @state() == if result is :accepted { start.after_moving(motion) } else { start }

  text = @input.typed()
  from = @shown_cursor()
  to = @line.destination(text, from, motion)
  if @output.room() < @line.move_size(text, from, to) { return :full(:output) }
  @line.move(text, from, to, edit @output)
  @set_after_cursor(text.size - to)
  :accepted
}

// This can't be refused, since it may use the output's reserve.
fn Tty.move_to_end(edit self) {
  proved require @unshown == 0
  claim @state() == (old @state()).at_end()

  if @after_cursor == 0 { return }
  from = @shown_cursor()
  @set_after_cursor(0)
  @line.move(@input.typed(), from, @input.typed_size(), edit @output)
}

fn Tty.erase(edit self, extent: Extent) -> Outcome {
  proved require @mode is :cooked, @output.room() >= 0, @unshown == 0

  spec before = old @state()
  claim result == before.if_output_holds(before.room_to_erase(extent))
  claim @state() == if result is :accepted { before.after_erasing(extent) } else { before }

  text = @input.typed()
  if @after_cursor > 0 {
    cursor = @shown_cursor()
    end = if extent is :line { text.size } else { cursor }
    return @erase_between(@line.start_of(text, cursor, extent), end)
  }

  start = @line.start_of(text, text.size, extent)
  width = @line.width_from(text, start)
  if @output.room() < width * rub_out_size { return :full(:output) }
  @output.rub_out(width)
  @line.drop_tail(text, start, width)
  @input.truncate(start)
  :accepted
}

// Erases whole characters beside or around the cursor, and types the rest of the line again.
fn Tty.erase_between(edit self, start: Size, end: Size) -> Outcome {
  proved require @mode is :cooked, @output.room() >= 0, @unshown == 0
  proved require start <= @state().shown_cursor() <= end <= @input.typed_size()
  proved require start == end or @line.can_cut(@input.typed(), start)

  spec before = old @state()
  claim result == before.if_output_holds(before.room_to_cut(start, end))
  claim @state() == if result is :accepted { before.after_cutting(start, end) } else { before }

  cursor = @shown_cursor()
  if start < end and @output.room() < @line.redraw_size(@input.typed(), start, cursor) {
    return :full(:output)
  }

  @set_after_cursor(@input.typed_size() - end)
  if start < end {
    @line.clear_from_screen(@input.typed(), start, cursor, edit @output)
    @input.remove(start, end)
    @line.retype(@input.typed(), start, start, edit @output)
  }

  :accepted
}

// Takes the half-typed line off the screen, and types the last line in its place. Part of a booking
// could pass for another, so it's refused unless all of it fits.
fn Tty.recall(edit self) -> Outcome {
  proved require @mode is :cooked, @output.room() >= max_echo_size, not @is_after_cr, @unshown == 0

  spec before = old @state()
  claim result == before.recall_outcome()
  claim @state() == match result {
    :accepted => before.after_recalling()
    :full(:input) => State { ..before, output: before.output + [0x07] }
    else => before
  }

  size = @last_line.text().size
  if @room_for_text() + @input.typed_size() < size { return @refuse(:input) }
  cursor = @cursor()
  redraw_size = @line.clear_size(@input.typed(), 0, cursor) + size * tab_width
  if @output.room() < redraw_size { return :full(:output) }
  @set_after_cursor(0)
  @line.clear_from_screen(@input.typed(), 0, cursor, edit @output)
  @input.truncate(0)
  @input.extend(@last_line.text())
  @line.retype(@input.typed(), 0, size, edit @output)
  :accepted
}

fn Tty.finish_line(edit self, has_newline: Bool) -> Outcome {
  proved require @mode is :cooked, @unshown == 0
  proved require @output.room() >= max_echo_size

  if @input.room() == 0 { return @refuse(:input) }
  if @after_cursor > 0 {
    size = @line.move_size(@input.typed(), @shown_cursor(), @input.typed_size())
    if @output.room() < size + max_echo_size { return :full(:output) }
    @move_to_end()
  }

  if has_newline {
    @last_line.remember(@input.typed())
    @input.push('\n')
    @output.new_row()
    @line.start_at(0)
  } else {
    @line.start_after(@input.typed())
  }

  @input.finish_line()
  :accepted
}
