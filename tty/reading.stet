// Giving input to a job, and timing its raw reads.

part of taxitty

// Moves input to a job's buffer, if any is ready. A read gets at most one line, and what doesn't
// fit is kept for the next. After `:waiting`, the next call carries on with the same read.
pub inline fn Tty.read(edit self, job: Job, edit into: [u8], now: Moment) -> Reading {
  require into.size > 0
  claim (result is :background) == (job != old @foreground)
  claim if result is :background { identical(self, old self) and into == old into }

  // The reader gets the oldest bytes, and they're gone from the console.
  claim if result is :bytes(count) {
    0 < count <= into.size
      and into[..count] + @pending() == (old self).pending()
      and into[count..] == (old into)[count..]
  } else {
    @pending() == (old self).pending() and into == old into
  }

  // No job gets any of a half-typed line, and none is told to wait for a time that has come.
  claim @half_typed() == old @half_typed()
  claim if result is :waiting(some(deadline)) { now < deadline }

  // This says exactly when a read waits, where a line ends and when the time is up.
  claim if job == old @foreground {
    (old @state()).is_answer(result, into.size, now)
      and @state() == (old @state()).after_read(into.size, now)
  }

  claim never allocates
  claim never panics
  claim terminates

  if job != @foreground { return :background }
  if not @input.is_ready() and now.micros() < @due and into.size >= @enough {
    return :waiting(@deadline)
  }

  @read_without_shortcut(edit into, now)
}

fn Tty.read_without_shortcut(edit self, edit into: [u8], now: Moment) -> Reading {
  require into.size > 0

  if @input.has_line() {
    count = @input.read_line(edit into)
    return if count == 0 { :end_of_file } else { :bytes(count) }
  }

  match @mode {
    :cooked => :waiting(none)
    :raw(raw) => @read_raw(raw, edit into, now)
  }
}

fn Tty.read_raw(edit self, raw: Raw, edit into: [u8], now: Moment) -> Reading {
  proved require @mode == :raw(raw), not @input.has_line()

  if @deadline is none and raw.timeout is some(timeout) {
    deadline = now + timeout
    (@deadline, @due) = (deadline, deadline.micros())
  }

  has_enough = @input.is_ready() or @input.typed_size() >= into.size
  if not has_enough and now.micros() < @due { return :waiting(@deadline) }

  @cancel_read()
  count = @input.read_raw(edit into)
  if count == 0 { :timed_out } else { :bytes(count) }
}

// Gives up the read that's waiting, so that the next one gets its full timeout. An interrupt, a
// change of mode and a change of foreground each do this too.
pub fn Tty.cancel_read(edit self) {
  claim @state() == (old @state()).after_canceling()
  claim never allocates
  claim never panics
  claim terminates

  (@deadline, @due) = (none, first_due(@mode))
}

// What `due` is until a read has begun.
fn first_due(mode: Mode) -> Int {
  if mode is :raw(raw) and raw.timeout is not none { always_due } else { never_due }
}
