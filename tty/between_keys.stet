// What one key leaves for the next. There are two kinds.
//
// The rest of a key may still be expected: the LF of an Enter, or more of a character that was
// refused. An ordinary key just ends that.
//
// Or the console is editing: a sequence has begun, a character is arriving, or the cursor is inside
// the line. That changes what even an ordinary key does. `is_editing` sums up those three fields,
// so they're only changed by the functions here, which keep it up to date.

part of taxitty

// Whether nothing at all is left from earlier keys.
inline fn Tty.is_at_rest(self) -> Bool {
  claim result == @state().is_at_rest()

  not @is_editing and not @expects_rest_of_key()
}

inline fn Tty.expects_rest_of_key(self) -> Bool { @is_after_cr or @bytes_to_refuse > 0 }

// Whether a key carries on a character whose first byte was refused.
fn Tty.is_rest_of_refused(self, key: u8) -> Bool { @bytes_to_refuse > 0 and key is 0x80..=0xbf }

// For the shortcuts in `press`, doing this every time is faster than asking `expects_rest_of_key`.
inline fn Tty.forget_last_key(edit self) { (@is_after_cr, @bytes_to_refuse) = (false, 0) }

// A change of mode or a handover does this. An Enter still gets its LF after either.
inline fn Tty.drop_sequence_and_refusal(edit self) {
  (@sequence, @bytes_to_refuse) = (Sequence.new(), 0)
  @is_editing = is_editing(@sequence, @after_cursor, @unshown)
}

inline fn Tty.follow_sequence(edit self, key: u8) {
  proved require @mode is :cooked, not @is_after_cr

  @sequence.follow(key)
  @is_editing = is_editing(@sequence, @after_cursor, @unshown)
}

inline fn Tty.set_after_cursor(edit self, count: Size) {
  proved require count == 0 or @can_edit_with(count, @unshown)

  @after_cursor = count
  @is_editing = is_editing(@sequence, @after_cursor, @unshown)
}

inline fn Tty.set_unshown(edit self, count: Size) {
  proved require count == 0 or @can_edit_with(@after_cursor, count)

  @unshown = count
  @is_editing = is_editing(@sequence, @after_cursor, @unshown)
}

inline fn is_editing(sequence: Sequence, after_cursor: Size, unshown: Size) -> Bool {
  sequence.is_started() or after_cursor > 0 or unshown > 0
}

// Whether those bytes would be in the line, with the output's reserve still there to show them.
spec fn Tty.can_edit_with(self, after_cursor: Int, unshown: Int) -> Bool {
  @mode is :cooked
    and unshown <= 3
    and unshown + after_cursor <= @input.unread().typed.size
    and @output.fits(@output.reserve - @overdraft + unshown)
}
