// Times a busy office, and checks that each job reads just what its typist meant. Only the calls of
// the package are timed, and not making up the keys or checking them. The hash of the echo is for
// comparing builds. An argument sets the number of keystrokes.

import taxitty { Job, Outcome, Raw, Tty }
import ./typists { Round, Turn, Typists, console_count, hash }

const dispatch = Job(1)
const search = Job(2)
const round_size = 32_768

// Each console then gets a key about every 150 ms.
const turn_time = 500us

data Delivery { console: u16, size: Size }

// What the jobs read in a round.
data Inbox { delivered: List<u8> = [], deliveries: List<Delivery> = [] }

data Refused { outcome: Outcome }
data WrongDelivery { console: Int }

fn write(edit tty: Tty, text: Str) {
  if tty.write(text) is :full(_) { fail Refused { outcome: :full(:output) } }
}

// Handles a key that wasn't simply accepted. Only a search should ever be interrupted.
fn cancel_search(edit tty: Tty, outcome: Outcome) {
  if not (outcome is :interrupted(sent) and sent.job == search) { fail Refused { outcome } }
  tty.set_foreground(dispatch)
}

// Carries out any turn but a single key.
fn act(edit tty: Tty, turn: Turn, pasted: [u8], edit pasted_at: Size) {
  match turn.event {
    :key => panic("`play` presses single keys")
    :paste => {
      batch = pasted[pasted_at..pasted_at + turn.value]
      pasted_at += batch.size
      if tty.press_all(batch) is some(stop) { fail Refused { outcome: stop.outcome } }
    }
    :booking => {
      tty.set_mode(:cooked)
      write(edit tty, "booking> ")
    }
    :raw_question => {
      tty.set_mode(:raw(Raw { enough: turn.value, timeout: 4s }))
      write(edit tty, if turn.value <= 3 { "which cab?\n" } else { "swipe the card\n" })
    }
    :message => write(edit tty, "(cab 7 is free)\nbooking> ")
    :search => {
      tty.set_foreground(search)
      write(edit tty, "searching... ")
    }
  }
}

fn Inbox.deliver(edit self, console: u16, bytes: [u8]) {
  @delivered.extend(bytes)
  @deliveries.push(Delivery { console, size: bytes.size })
}

// A job that has been given something asks again, since a paste may have held several lines.
fn read_rest(edit tty: Tty, console: u16, edit buffer: [u8], now: Moment, edit inbox: Inbox) {
  while tty.read(tty.foreground, edit buffer, now) is :bytes(size) {
    inbox.deliver(console, buffer[..size])
  }
}

// Returns the size of the round's echo.
fn play(
  edit consoles: [Tty],
  round: Round,
  start: Moment,
  edit echo: [u8],
  edit inbox: Inbox,
) -> Size {
  var now = start, buffer = [u8(0); 256], pasted_at: Size = 0, echo_size = 0
  for turn in round.turns {
    edit tty = consoles[turn.console]
    if turn.event is :key {
      outcome = tty.press(turn.value)
      if outcome is not :accepted { cancel_search(edit tty, outcome) }
    } else {
      act(edit tty, turn, round.pasted, edit pasted_at)
    }

    echo_size += tty.take_output(edit echo[echo_size..])
    now += turn_time
    if tty.read(tty.foreground, edit buffer, now) is :bytes(size) {
      inbox.deliver(turn.console, buffer[..size])
      read_rest(edit tty, turn.console, edit buffer, now, edit inbox)
    }
  }

  echo_size
}

// Adds what each job has read to its hash, and forgets it.
fn Inbox.settle(edit self, edit read_hashes: [u64]) {
  var at = 0
  for delivery in @deliveries {
    edit sum = read_hashes[delivery.console]
    sum = hash(sum, @delivered[at..at + delivery.size])
    at += delivery.size
  }

  @delivered.clear()
  @deliveries.clear()
}

fn main() {
  keystrokes = match Env.args() {
    [count] => count.to_int() else panic("the argument is a number of keystrokes")
    else => 200_000_000
  }

  var consoles = List.filled_by(console_count, _ => Tty.new(dispatch))
  var typists = Typists(), round = Round {}, inbox = Inbox {}, now = Moment.epoch()
  var echo = List.filled(4 * round_size, u8(0))
  var read_hashes = [u64(0); console_count], echo_hash: u64 = 0, spent = 0s, is_over = false
  while not is_over {
    left = keystrokes - typists.keystrokes
    is_over = left <= 0
    if is_over {
      typists.finish(edit round)
    } else {
      typists.plan(edit round, min(left, round_size))
    }

    start = Clock.monotonic()
    echo_size = play(edit consoles, round, now, edit echo, edit inbox)
    spent += Clock.monotonic() - start

    now += turn_time * round.turns.size
    echo_hash = hash(echo_hash, echo[..echo_size])
    inbox.settle(edit read_hashes)
  }

  for console, sum in read_hashes {
    if sum != typists.meant(console) { fail WrongDelivery { console } }
  }

  typed = max(typists.keystrokes, 1)
  shares = "{typists.pasted * 100 / typed}% pasted, {typists.raw * 100 / typed}% raw"
  Console.print("{typists.keystrokes.with_commas()} keystrokes, {shares}, echo {echo_hash.hex(16)}")
  Log.line("{spent.ms()} ms")
}
