// Faster ways to accept the common keys. Each is proved to do just what
// `press_without_shortcuts` would, or else nothing. The common keys are printable ASCII, Tab, and
// Delete after printable ASCII. The two shortcuts for longer characters are in characters.stet.

part of taxitty

// Whether `end` is what accepting a key makes of `start`, or else is `start` as it was.
spec fn accepts_or_ignores(start: State, key: u8, is_accepted: Bool, end: State) -> Bool {
  if is_accepted {
    start.outcome(key) is :accepted and end == start.after_key(key)
  } else {
    end == start
  }
}

// Accepts a common key in either mode, if all earlier echo has been collected. This is the usual
// case, and an empty output has room for any of these echoes.
inline fn Tty.accept_into_empty_output(edit self, key: u8) -> Bool {
  claim accepts_or_ignores(old @state(), key, result, @state())

  if not @output.is_empty() or @is_editing { return false }
  if key == 0x7f {
    if @echo_mask != 0 and @input.pop_plain() {
      proof @line.plain_erase_needs_no_record(old @input.unread().typed)
      @output.hold(one_rub_out)
      @forget_last_key()
      return true
    }
  } else if @input.allows_one() {
    if keys.is_plain(key) {
      @forget_last_key()
      proof if @mode is :cooked { @line.plain_key_needs_no_record(@input.unread().typed, key) }
      @input.push_allowed(key)
      @output.hold(key & @echo_mask)
      return true
    }

    if key == '\t' and @echo_mask != 0 {
      @forget_last_key()
      @output.hold_spaces(@line.add_tab(@input.typed()))
      @input.push_allowed(key)
      return true
    }
  }

  false
}

// Accepts a common key in cooked mode, while some output is still waiting for the screen.
fn Tty.accept_behind_output(edit self, key: u8) -> Bool {
  claim accepts_or_ignores(old @state(), key, result, @state())

  if @echo_mask == 0 or @is_editing { return false }
  @input.allows_one() and @output.room() >= max_echo_size and @accept_common(key)
}

// Accepts the bytes at the start of `batch` that fit and don't interrupt, and returns how many.
fn Tty.accept_raw_run(edit self, batch: [u8], raw: Raw) -> Size {
  proved require @mode == :raw(raw), @is_at_rest()
  claim leads_to(old @state(), batch, result, @state())

  fits = batch.first_items(@input.room())
  count = if raw.passes_interrupts { fits.size } else { fits.find_in_or_end(keys.signals) }
  proof batches.raw_run_is_copied(@state(), batch, count)
  @input.extend(fits[..count])
  count
}

// Accepts the common keys at the start of `batch`, while they're sure to fit, and returns how many.
fn Tty.accept_cooked_run(edit self, batch: [u8]) -> Size {
  proved require @mode is :cooked, @is_at_rest()
  claim leads_to(old @state(), batch, result, @state())

  var at: Size = 0
  while at < batch.size and @input.allows_one() {
    invariant leads_to(old @state(), batch, at, @state()) and @is_at_rest()

    // This is room for a block, and then for any one key.
    if @output.room() < block_size + max_echo_size { break }
    if at + block_size < batch.size and @input.allowed() > block_size {
      block = batch[at..at + block_size]
      count = keys.plain_count(block)
      proof @line.plain_keys_need_no_record(@input.unread().typed, block[..count])
      proof batches.plain_run_is_copied(@state(), batch[at..], count)
      proof batches.runs_join(old @state(), batch, at, count)
      @input.push_block(block, count)
      @output.push_block(block, count)
      at += count
      prove leads_to(old @state(), batch, at, @state())
    }

    if @accept_common(batch[at]) {
      at += 1
    } else {
      size = @accept_whole_character(batch[at..])
      if size == 0 { break }
      proof batches.runs_join(old @state(), batch, at, size)
      at += size
    }
  }

  at
}

// Accepts a common key in cooked mode, once its caller has found room for it.
inline fn Tty.accept_common(edit self, key: u8) -> Bool {
  require @input.allows_one()
  proved require @mode is :cooked, not @is_editing
  proved require @output.room() >= max_echo_size
  claim accepts_or_ignores(old @state(), key, result, @state())

  if key == 0x7f {
    if not @input.pop_plain() { return false }
    proof @line.plain_erase_needs_no_record(old @input.unread().typed)
    @output.rub_out_one()
    @forget_last_key()
  } else if key == '\t' {
    @forget_last_key()
    @output.push_spaces(@line.add_tab(@input.typed()))
    @input.push_allowed(key)
  } else if keys.is_plain(key) {
    @forget_last_key()
    proof @line.plain_key_needs_no_record(@input.unread().typed, key)
    @input.push_allowed(key)
    @output.push(key)
  } else {
    return false
  }

  true
}
