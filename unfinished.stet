// The end of a job's text, while that's inside a control sequence such as a color. It waits here
// for the next write, since the screen would take any echo for the rest of it.

import ./control_sequence { escape, may_follow }
import ./job_text { end_column, send_rows }
import ./output { Output }
import ./specs/controls
import ./specs/echo as echoes { column_after, with_returns }

pub const max_unfinished = 64

pub type Unfinished { size: Size = 0, bytes: [u8; max_unfinished] } where size <= max_unfinished
  claim every byte in @bytes[..@size] { byte != '\n' }

pub fn Unfinished.new() -> Unfinished { Unfinished { bytes: [0; max_unfinished] } }

pub fn Unfinished.text(self) -> [u8] { @bytes[..@size] }

pub fn Unfinished.forget(edit self) { @size = 0 }

// How many bytes can be sent, of these and then `text`. A sequence that another ESC cuts short has
// to wait with it, as the screen would be left inside that one.
pub inline fn Unfinished.ready_size(self, text: [u8]) -> Size {
  claim result == controls.ready_size(@text() + text)

  spec all = @text() + text
  size = @size + text.size
  var ready = size
  for at in reverse max(size - max_unfinished, 0)..size {
    invariant ready == controls.unfinished_from(all, at)
    invariant every i in max(at, 1)..size { controls.carries_on(all[i - 1], all[i]) }

    byte = @byte_at(text, at)
    if byte == escape {
      ready = at
    } else if at > 0 and not may_follow(@byte_at(text, at - 1), byte) {
      break
    }
  }

  ready
}

inline fn Unfinished.byte_at(self, text: [u8], at: Size) -> u8 {
  proved require at < @size + text.size
  claim result == (@text() + text)[at]

  if at < @size { @bytes[at] } else { text[at - @size] }
}

// Sends the first `size` of these bytes and then `text`. They start at `start_column`, and this
// returns the column that they end at.
pub inline fn Unfinished.send(
  self,
  text: [u8],
  size: Size,
  start_column: Size,
  edit output: Output,
) -> Size {
  proved require size <= @text().size + text.size
  proved require output.fits(@text().size + with_returns(text).size)

  spec sent = (@text() + text)[..size]
  claim output.follows(old output, with_returns(sent))
    and result == column_after(sent, start_column)
  claim with_returns(sent).size <= @text().size + with_returns(text).size

  earlier = @text().first_items(size)
  message = text[..size - earlier.size]
  proof echoes.returns_add_up(text, message.size, text.size)
  proof echoes.row_is_sent_as_it_is(earlier)
  if not earlier.is_empty() { output.extend(earlier) }
  last_start = send_rows(message, edit output)

  // Only the last row decides the column. A sequence may run from these bytes into the text, so the
  // row is measured in the output, where they lie side by side.
  (row_size, column) = if last_start == 0 {
    (size, start_column)
  } else {
    (message.size - last_start, 0)
  }

  proof if last_start > 0 {
    echoes.newline_resets_column(sent, start_column, earlier.size + last_start - 1)
  }

  proof echoes.row_is_sent_as_it_is(message[last_start..])
  row = output.newest(row_size)
  prove row == sent[size - row_size..]
  end_column(row, column)
}

// Keeps what's left of these bytes and then `text`, once those that were ready have been sent.
pub inline fn Unfinished.keep_rest(edit self, text: [u8], sent: Size) {
  proved require sent == controls.ready_size(@text() + text)
  claim @text() == (old @text() + text)[sent..]

  size = @size + text.size - sent
  for at in 0..size { @bytes[at] = @byte_at(text, sent + at) }

  @size = size
}
