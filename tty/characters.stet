// Characters of several bytes. Their bytes go into the line as they arrive, but stay off the screen
// until the last one has come. If another key comes first, they're strays, and each is shown as ?.

part of taxitty

// Whether a key starts a character that needn't be shown yet, as it leaves the rest as it looks.
fn Tty.starts_unshown(self, key: u8) -> Bool {
  claim result == @state().starts_unshown(key)

  keys.character_size(key) > 1 and not may_join(@half_typed()[@cursor()..])
}

fn Tty.unshown_bytes(self) -> [u8] {
  claim result == @state().unshown_bytes()

  @half_typed()[@cursor() - @unshown..@cursor()]
}

// The room that it takes to show those bytes, with the rest of the line and then any byte's echo.
fn Tty.mid_character_size(self) -> Int {
  redraw_size = if @after_cursor == 0 { 0 } else { (@unshown + 2 * @after_cursor) * tab_width }
  @unshown + redraw_size + max_echo_size
}

// Handles the key after some unshown bytes. Unless it carries their character on, they're strays.
fn Tty.act_mid_character(edit self, key: u8) -> Outcome {
  proved require @mode is :cooked, not @is_after_cr, @unshown > 0
  claim result == (old @state()).outcome(key)
    and @state() == (old @state()).after_strays_and_action(key)

  has_room = @output.room() >= @mid_character_size()
  if not has_room and keys.action(key) is not :signal(_) { return :full(:output) }
  if keys.continues(@unshown_bytes(), key) { return @insert(key) }

  (count, size) = (@unshown, @output.size())
  @give_up_character(key)
  outcome = @act_on_cooked_key(key)

  // A full output changes nothing, so the strays wait to be shown along with the key.
  if outcome == :full(:output) {
    @output.truncate(size)
    @set_unshown(count)
  }

  outcome
}

// Adds a byte to a character of several, and shows that once it's whole.
inline fn Tty.add_to_character(edit self, key: u8) {
  proved require @mode is :cooked, not @is_after_cr, @room_in_line() > 0, @room_for_text() > 0
  proved require @output.room() >= if @unshown == 0 { max_echo_size } else { @mid_character_size() }
  claim @state() == (old @state()).with_character_byte(key)

  count = @unshown
  start = @input.typed_size() - @after_cursor - count
  is_last = count > 0 and count + 1 >= keys.character_size(@input.typed()[start])
  @set_unshown(0)
  if @after_cursor == 0 {
    @input.push(key)
    text = @input.typed()
    if is_last { @line.echo(text, start, edit @output) } else { _ = @line.measure_last(text) }
  } else {
    @insert_unseen([key], @line.boundary_before(@input.typed(), @cursor()))
    if is_last { @draw_from(start) }
  }

  if not is_last { @set_unshown(count + 1) }
}

fn Tty.give_up_character(edit self, key: u8) {
  proved require @unshown > 0
  proved require key is 0x03 | 0x1c | 0x1a or @output.room() >= @mid_character_size()
  claim @state() == (old @state()).after_giving_up(key)

  @show_strays()

  // Any other key draws the rest of the line itself, and there may not be room to do that twice.
  if key == 0x1b or @starts_unshown(key) { @draw_from(@cursor()) }
}

// Inside the line, this covers what's after the cursor, which then has to be drawn again.
fn Tty.show_strays(edit self) {
  proved require @unshown > 0
  claim @state() == (old @state()).with_strays_shown()

  count = @unshown
  @set_unshown(0)
  @output.repeat(placeholder, count)
}

// Draws the line from `start` on over what's there, which is no wider, and backs up to the cursor.
fn Tty.draw_from(edit self, start: Size) {
  proved require @mode is :cooked, @unshown == 0, start <= @cursor()
  proved require @output.room() >= 8 * (@cursor() - start) + 16 * @after_cursor

  spec before = old @state()
  spec drawn = echoes.redrawing(before.half_typed(), before.start_column, start, before.cursor())
  claim @state() == State { ..before, output: before.output + drawn }

  text = @input.typed()
  cursor = @cursor()
  @line.move(text, start, text.size, edit @output)
  @line.move(text, text.size, cursor, edit @output)
}

// Puts bytes in at the cursor with no echo, and measures the line again from `start` on.
fn Tty.insert_unseen(edit self, run: [u8], start: Size) {
  proved require @mode is :cooked, not @is_after_cr
  proved require run.size <= @room_in_line(), run.size <= @room_for_text()
  proved require start <= @cursor(), @line.can_cut(@input.typed(), start)
  claim @state() == (old @state()).with_line((old @state()).line_with(run))

  cursor = @cursor()
  @line.drop_tail(@input.typed(), start, @line.width_from(@input.typed(), start))
  @input.insert(cursor, run)
  prove @input.unread().typed[..start] == (old @input.unread().typed)[..start]
  @line.measure(@input.typed(), start)
}

// Takes the unshown bytes out, which leaves the line that's on the screen.
fn Tty.remove_unshown(edit self) {
  proved require @mode is :cooked
  claim @state() == State { ..(old @state()).with_line((old @state()).shown_line()), unshown: 0 }

  (start, end) = (@cursor() - @unshown, @cursor())
  @set_unshown(0)
  @line.drop_tail(@input.typed(), 0, @line.width_from(@input.typed(), 0))
  @input.remove(start, end)
  @line.measure(@input.typed(), 0)
}

// The unshown bytes, while they're out of the line.
type Aside { bytes: [u8; 3] = [0; 3], size: Size = 0 } where size <= 3

// A job's text moves only the line that's on the screen, so `write` does this first.
inline fn Tty.set_character_aside(edit self) -> Aside {
  if @unshown == 0 { return Aside {} }
  var aside = Aside { size: @unshown }
  aside.bytes[..aside.size].copy_from(@unshown_bytes())
  @remove_unshown()
  aside
}

inline fn Tty.put_character_back(edit self, aside: Aside) {
  proved require aside.size == 0
    or (@mode is :cooked
      and not @is_after_cr
      and aside.size <= min(@room_in_line(), @room_for_text())
      and @output.fits(@output.reserve - @overdraft + aside.size))

  if aside.size == 0 { return }
  @insert_unseen(aside.bytes[..aside.size], 0)
  @set_unshown(aside.size)
}

// A shortcut for `press`. Accepts a byte of a character at the line's end, or else does nothing.
fn Tty.accept_character_byte(edit self, key: u8) -> Bool {
  proved require key >= 0x80
  claim accepts_or_ignores(old @state(), key, result, @state())

  if @echo_mask == 0 or @expects_rest_of_key() or @after_cursor > 0 or @sequence.is_started() {
    return false
  }

  size = keys.character_size(key)
  if @input.allowed() < size or @output.room() < @unshown + max_echo_size { return false }
  arrived = @input.typed().last_items(@unshown)
  is_part = if @unshown == 0 { size > 1 } else { keys.continues(arrived, key) }
  if is_part { @add_to_character(key) }
  is_part
}

// A shortcut for `press_all`. Accepts the character of several bytes that `batch` starts with and
// returns its size, or else 0.
fn Tty.accept_whole_character(edit self, batch: [u8]) -> Size {
  proved require @mode is :cooked, @is_at_rest()
  claim result <= batch.size
  claim leads_to(old @state(), batch, result, @state())

  (_, size) = batch.decode_char(0) else return 0
  if size == 1 or @input.allowed() < size or @output.room() < max_echo_size + 3 { return 0 }
  proof batches.character_is_sent_whole(@state(), batch, size)
  start = @input.typed_size()
  @input.extend(batch[..size])
  text = @input.typed()
  @line.measure(text[..text.size - 1], start)
  @line.echo(text, start, edit @output)
  size
}
