// Rules about keys that send several bytes. Any other calls may come between those bytes, and the
// rules hold whatever they are. Only claims use this.

import ../taxitty { Job, Mode }
import ./state { State }

// A call that changes a console, other than typing.
pub spec type Call =
  | read(Size, Moment)
  | cancel_read
  | write(List<u8>)
  | take_output(Size)
  | set_mode(Mode)
  | set_foreground(Job)

pub spec fn after_calls(start: State, calls: [Call]) -> State {
  decreases calls.size
  claim result.is_after_cr == start.is_after_cr

  last = calls.last() else return start
  before = after_calls(start, calls[..calls.size - 1])
  match last {
    :read(size, now) => before.after_read(size, now)
    :cancel_read => before.after_canceling()
    :write(text) => before.after_write(text)
    :take_output(size) => before.after_collecting(size)
    :set_mode(mode) => before.in_mode(mode)
    :set_foreground(job) => before.with_foreground(job)
  }
}

// Once a CR has entered a line, its LF is never refused, shown or read.
pub proof fn cr_lf_is_one_key(start: State, calls: [Call]) {
  require start.mode is :cooked, start.outcome('\r') is :accepted

  spec before = after_calls(start.after_key('\r'), calls)
  spec after = before.after_key('\n')
  claim before.outcome('\n') is :accepted
  claim after.unread == before.unread and after.output == before.output
}
