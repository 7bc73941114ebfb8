# taxitty

A terminal line discipline for simulated dispatch consoles. It sits between a console and the jobs
that read from it, and handles line editing, echo, raw input, read timeouts and interrupt keys. It
does no input or output and never waits: you pass it the keys and the simulated time.

Add it to a program with `stet add PATH/TO/THIS/FOLDER dispatch/taxitty`.

```stet
import dispatch/taxitty { Job, Tty }

fn main() {
  bookings = Job(1)
  var tty = Tty.new(bookings), buffer = [u8(0); 256]

  for key in "12 Hihg\u{7f}\u{7f}gh St\r".bytes {  // 7f is the Delete key.
    match tty.press(key) {
      :accepted => {}
      :full(which) => Console.print("the {which.name} is full")
      :interrupted(sent) => Console.print("{sent.signal.name} job {Int(sent.job)}")
    }

    _ = tty.take_output(edit buffer)  // Send this many bytes of the buffer to the screen.
  }

  if tty.read(bookings, edit buffer, Moment.epoch()) is :bytes(count) {
    Console.print(buffer[..count].utf8_lossy().trim_end())  // 12 High St
  }
}
```

demo/main.stet goes further, with prompts, batches, an interrupt and a raw read. Build it with
`stet build demo/main.stet -o tmp/demo`.

## Calls

| Call | What it does |
|-|-|
| `Tty.new(job, sizes)` | Makes a console in cooked mode, with `job` in the foreground. |
| `press(key)` | Takes one byte, and says whether it was accepted, didn't fit or raised a signal. |
| `press_all(keys)` | Does the same for a batch, up to the first key that isn't simply accepted. |
| `take_output(edit buffer)` | Collects bytes for the screen. |
| `read(job, edit buffer, now)` | Gives the foreground job a line or raw bytes, or says when to ask again. |
| `cancel_read()` | Gives up a waiting read, so that the next gets its full timeout. |
| `write(text)` | Shows a job's text, and moves a half-typed line after it. |
| `set_mode(mode)` | Switches to `:cooked`, or to `:raw(Raw { enough: 4, timeout: 100ms })`. |
| `set_foreground(job)` | Gives the console, and its unread input, to another job. |
| `hand_on(job)` | Gives it to a job in cooked mode, with nothing left of what was typed before. |
| `half_typed()` | Returns the line that's being edited. |
| `cursor()` | Says how many of its bytes are before the cursor. In raw mode that's 0. |

## Keys

| Key | In cooked mode |
|-|-|
| CR, LF or CR LF | Passes the whole line on, with a newline. |
| Ctrl-D | Passes it on without one. On an empty line, it's an end of file. |
| Delete or Ctrl-H | Erases the UTF-8 character before the cursor, along with its accents. |
| Ctrl-W | Erases any spaces and tabs before the cursor, and then the word before them. |
| Ctrl-U | Erases the whole line. |
| Ctrl-C, Ctrl-\\, Ctrl-Z | Throws away all unread input, and signals `:interrupt`, `:quit` or `:suspend`. |
| Left, Right: ESC `[D`, ESC `[C` | Moves over one character, as Delete counts them. |
| Word Left: ESC `[1;5D` | Moves over what Ctrl-W would erase. |
| Word Right: ESC `[1;5C` | Moves over any spaces and tabs, and then the next word. |
| Home: ESC `[H` or ESC `[1~` | Moves to the line's start. |
| End: ESC `[F` or ESC `[4~` | Moves to its end. |
| Forward Delete: ESC `[3~` | Erases the character after the cursor. |
| Up: ESC `[A` | Replaces the line with the last one that was entered, and moves to its end. |

Text goes in at the cursor. If an edit leaves the cursor inside a character, as a stray byte or an
accent can, more text goes in just there. But the cursor is shown at that character's end, and a
move or an erase starts from its end. Enter, Ctrl-D, an interrupt and a change to raw mode leave the
screen as if the cursor had been at the line's end.

A character of several bytes is shown once its last byte has come, though `half_typed` and `cursor`
count each at once. Any other key, or a change to raw mode, shows those that had come as `?`.

A console remembers one line for Up: the last that Enter passed on, without its newline, whether or
not it has been read. An empty line doesn't count, nor does anything that Ctrl-D or a change of mode
passes on. It outlasts reads, writes, interrupts and changes of mode and foreground, but not a
handover. Editing doesn't change it, so Up again brings it back afresh. Until there is one, Up just
rings the bell, as Down always does.

A key sequence is ESC, `[`, any bytes from 20 to 3F and one from 40 to 7E. It's neither echoed nor
read, and acts at its last byte. One that isn't in the table rings the bell. A byte that can't
continue a sequence drops what came of it, and is then taken as usual. So ESC can't be typed into a
line, and a console that sends ESC `OD` for Left types `OD`. A lone ESC never times out, so a `[`
after it starts a sequence however much later it comes. A change of mode or a handover drops an
unfinished sequence, and reads, writes and changes of foreground don't.

An LF is the second half of an Enter if the last key that wasn't refused was a CR in cooked mode,
whatever other calls came between them. It's accepted however full the buffers are, and is neither
echoed nor read. So a Ctrl-J straight after a CR does nothing, however much later it comes. The LF
after a CR that was typed in raw mode is a key of its own, which ends a line if the mode is cooked
by then.

In raw mode, nothing is edited or echoed, and sequences are passed on. The interrupt keys still
work, unless `passes_interrupts` is set. A read ends when `enough` bytes have arrived, or `timeout`
after it began. An interrupt, `cancel_read` and a change of the mode, its settings or the foreground
each restart the timeout. Setting what's already set changes nothing.

A change of mode loses nothing. A half-typed line becomes the first raw bytes, and unread raw bytes
become a finished line with no newline added. Lines that were already finished are still read first.

So a line with no newline may be unfinished. Besides Ctrl-D, it can be unread raw bytes, a booking
that was half typed at a change to raw mode and back, or the start of a line that didn't fit the
reader's buffer.

## Handing a console on

`set_foreground` keeps the unread input, the half-typed line and Up's line, so the next job could
read card digits that were typed unseen. `hand_on` throws all of those away, including lines that
were typed ahead, and sets cooked mode. It does so even for the job that has the console already.

```stet
fn hand_on(edit tty: Tty, next: Job) {
  var buffer = [u8(0); 256]
  while tty.hand_on(next) is :output_full {
    _ = tty.take_output(edit buffer)  // Send this many bytes of the buffer to the screen.
  }
}
```

It takes the half-typed line off the screen, as Ctrl-U does, and what had been passed on stays
there. For that it needs room in the output, 24 bytes for each byte of the line and 4 more. With no
half-typed line, or an output that's been collected, it's always `:done`.

Without a handover, Up brings back the last line whichever job it was for. So ask for a secret in
raw mode, where nothing is shown or remembered.

## Buffers

By default a line holds 512 bytes and all unread input 2,048, which `Sizes` changes. The output
holds 32 bytes for each byte of the line, and 1,024 more. A further 8 for each are kept back, so
that an interrupt or a change to raw mode can always take the cursor to the line's end. With a copy
of the last line for Up, that comes to about 26 KB for a console.

After `:full(:output)`, collect the output and press the key again. After `:full(:line)` or
`:full(:input)`, drop the key and carry on, so that it doesn't hold up an erase or an interrupt.

Up brings back all of its line or none. If that line and a newline don't fit behind the unread
lines, Up's last byte gets `:full(:input)` and rings the bell. That ends the sequence, and leaves
the half-typed line and the cursor as they were. Otherwise a sequence's bytes are accepted however
full the line and the input are. A full output refuses them like any other key, and the sequence
carries on when you press that byte again.

An edit inside the line sends the rest of the line again, so a paste there can fill the output. It
needs room for that as though each byte came back as wide as a tab. That's at most 32 bytes for each
byte from the first character that it changes to the line's end, and 17 more. A move to the right
needs 8 for each byte that it passes over, and 4 more. Enter and Ctrl-D need 8 for each byte that
End would pass over, and 17 more. Up needs 3 for each column before the cursor, 2 for each after it,
8 for each byte that it brings back, and 4 more. In cooked mode, every key but an interrupt and the
LF of an Enter needs at least 17. While a character is arriving, they need 1 more for each of its
bytes so far. Inside the line, that's 9 for each, and 16 for each byte after the cursor. All of that
is besides what's kept back.

In cooked mode, a UTF-8 character's first byte is refused unless there's room for all of it. The
report names the line if that lacks the room, and else the input. The rest of the character gets the
same report, even if room has been made since. Any other key ends that, unless it finds the output
full, and so does a change of mode or a handover. Raw mode takes each byte that fits.

If a job's text doesn't fit, `write` takes the whole rows that do, which may be none. Collect the
output, and write the rest. Only a row of more than 1,000 bytes may be cut.

If a write ends inside an ESC `[` sequence, or with an ESC, that part counts as taken, but isn't
sent until it begins the next write. An interrupt or a change of foreground drops it. The output
keeps another 64 bytes back for it, so one that's been collected takes just as much text.

## The screen, and its limits

The screen has to understand backspace, CR and LF, and to stop a job's tabs every 8 columns.

- Rows don't wrap. On a screen that wraps them, erasing or moving may not back up into the row
  above.
- The screen's width isn't known, and its cursor may stay in the last column when that's filled. A
  line that fits its row looks right when it's typed, brought back by Up or moved there after a
  job's text. But once it reaches the last column, erasing, inserting or moving in it can back up
  too far, rub out the wrong characters or some of the prompt, and leave the last column as it was.
  That includes the erasing that Up, a write or a handover does to take such a line off the screen,
  so what they draw next can start a column early. The job still reads what was typed.
- A character that's typed just before a stray byte or an accent, or whose first byte has been shown
  as a stray, has a `?` for each byte until it's whole. Those count toward reaching the last column.
- Each character takes the columns that `unicode.char_width` gives, so the parts of an emoji are
  counted apart. On a screen that joins them, erasing them can rub out part of the prompt, and
  moving over them can put the cursor in the wrong column.
- Erasing doesn't restore a job's text that typing covered. In a field such as `____`, it leaves
  blanks.
- A job's row of more than 1,000 bytes may be damaged where it's cut.
- A job's escapes are sent as they are. A sequence of ESC, `[`, any bytes from 20 to 3F and one from
  40 to 7E, such as a color, takes no columns. If it moves the cursor, that isn't followed. In any
  other escape, the printable bytes count as text. Each of those can shift the tab stops for the
  rest of the row.
- Don't split a sequence of more than 64 bytes between writes, or any other kind of escape. Those 64
  include any sequences just before it that an ESC cut short. The screen could take the echo for the
  rest of it, and so lose some of the line, rub out the prompt, show the rest as text or obey the
  line, which can even clear the screen. The job still reads what was typed.

## Speed

bench/busy.stet plays a busy office: 200 million keystrokes on 300 consoles in no fixed order, with
corrections, pastes, raw reads, messages and interrupts, and the echo collected and a read tried
after each. The calls take about 2.5 s on one 2.1 GHz core, and the whole program needs 8 MB.

bench/main.stet types 50 million keystrokes of one kind on 300 consoles:

| Input | A key at a time | In batches |
|-|-|-|
| Bookings with corrections | 0.3 s | 0.15 s |
| Accents, Japanese and emoji | 0.9 s | 0.7 s |
| Full lines of tabs, erased | 0.7 s | 0.7 s |
| Raw mode | 0.35 s | 0.06 s |

`press` is fastest if you collect the echo after each key, into a buffer of at least 8 bytes.
bench/unusual.stet times callers that don't, and buffers that stay full. bench/edits.stet times
editing inside a line of 4 MB, and bringing it back. A move takes time for what it passes over, an
edit for the rest of the line, and Enter and Up for the whole of it.

package.counts tells the compiler which branches are common, and is worth about a tenth of the time.
After a large change, take it again:

```sh
stet build bench/busy.stet -o tmp/busy --profile --for-package -- tmp/busy 20000000
```

## What's proved

specs/ describes a console with no buffers or shortcuts. Each call is proved to give just the answer
and have just the effect that's written there, for any sizes, keys and times, apart from where
`write` cuts a row of more than 1,000 bytes. In particular:

- **Input.** Accepted text goes in at the cursor, and reaches the reader once, in the order in which
  it stands in the line, unless it's erased, replaced by Up or flushed by an interrupt or a
  handover. Writing, collecting output and changing the mode or the foreground never add, lose or
  reorder any. CR LF for Enter counts as one key, so its LF is never refused, shown or read.
- **The cursor.** Each move goes just where the table of keys says, and never changes the line. A
  full line or input never refuses a key sequence, apart from Up. Only typing, a handover and a
  change of mode move the cursor within the line, or drop a sequence. An interrupt and a change to
  raw mode always have room to send the cursor to the line's end.
- **Up.** In cooked mode, Up replaces the half-typed line with the last line that Enter passed on
  since any handover, not counting empty ones, and puts the cursor at its end. It echoes each
  character as typing it would, and each stray byte as `?`. It's refused just when the input or the
  output lacks the room given under Buffers. A key that arrives in raw mode is never remembered. But
  any of a secret that's typed before raw mode starts, or after it ends, is ordinary text.
- **Handovers.** `hand_on` leaves a console just like a new one, apart from what's on the screen or
  on its way there, and an Enter that awaits its LF. So no read and no key brings back anything that
  was typed before it. An output that's been collected has room for it, and a full one changes
  nothing.
- **Batches.** `press_all` does what `press` would on each key, up to the first that isn't accepted.
  It never goes past a key that signals.
- **Signals.** Unless `passes_interrupts` is set, every interrupt key signals, however full the
  buffers are. No other key does. A signal names the foreground job, and only `set_foreground`
  changes which that is. A background job reads nothing. Delivering the signal is up to you, so do
  that before you change the foreground.
- **Full buffers.** A key is refused just when the line, the input or the output lacks room for it.
  That includes room to redraw, and in cooked mode for its whole character, as under Buffers. What
  was typed is left as it was, and a full output changes nothing at all. An output that's been
  collected has room for any key, and a line that's been started can then always be entered or
  erased. A line gets all of a UTF-8 character or none, so long as the mode stays cooked and you
  press a key again after `:full(:output)`.
- **Writing.** `write` takes every row that fits, once it has kept room for an unfinished sequence
  and to redraw a half-typed line. It never cuts a row of up to 1,000 bytes, but that doesn't
  protect a row that you split between writes yourself. An output that's been collected takes all of
  a text of up to 500 bytes, and at least some of a longer one. What a write sends never ends with
  an ESC or inside an ESC `[` sequence, unless more than 64 bytes would have had to wait. The rest
  begins the next write, and only an interrupt or a change of foreground drops it.
- **Reads.** In either mode, a read first gets as much of the oldest finished line as fits, or its
  end of file. With no such line, a cooked read waits. A raw read then ends once enough bytes have
  come or its time is up, and no sooner. As many as the reader's buffer or the input can hold count
  as enough. Setting what's already set never delays it. No read gets any of a half-typed line,
  unless a change to raw mode has passed that on. `:bytes` is never 0, and the rest of the buffer is
  left alone.
- **Editing.** Each erase key takes off just its character, word or line. At the line's end, it rubs
  out back to the column where the surviving text would end if it had been typed cleanly, counting
  the prompt, tabs, wide characters and accents. Inside the line, an edit blanks the rest of it,
  sends the echo that typing the new rest would, and backs up over the columns after the cursor.
- **Characters.** Nothing is sent for a character of several bytes until its last, apart from the
  cases under the screen's limits. It's then sent in one piece, and any rest of the line is drawn
  over what was there, with no blanking. Up and `write` send each character in one piece too.
- **Output.** The bytes of each echo and each write are just those in specs/, and `take_output`
  gives them once and in order. Nothing is echoed in raw mode.
- **Memory.** No buffer holds more than its stated size, and using a console never allocates.
- **Panics.** Every call that changes a console ends, and no call panics, unless a row of the screen
  grows past 2^56 columns or you break one of the rules that are checked at run time.

The proofs stop at the bytes that are sent, so how an edit, Up or a job's text looks on a screen is
only tested. They share `unicode.char_width` and `is_unsafe_to_print` with the code, so they don't
show that those suit your screen. They assume the claims of Stet's own libraries, and that there's
memory for a new console.

## What's checked at run time

A call panics if a reader's buffer is empty, or if a size, `enough` or a timeout is out of its
range.

## What's only tested

- **How the screen looks.** Random sessions on a simulated screen check that an edited line looks
  as though it had been typed cleanly, with the cursor in its place, wherever it's edited. They have
  lines of up to about 700 bytes, typed or pasted.
  Others check that Up looks the same as erasing the line and typing the last one, that a job's text
  looks the same when `write` has to cut it, and that its colors don't move the tab stops.
  Others split sequences between writes, hand consoles on, and compare a line that only just fits
  its row with the same text sent straight to the screen.
- **That specs/ says what was meant.** The same sessions are compared with a separate model, in
  tests/model.tests. Apart from `hand_on`, the package is also compared with its untuned version in
  tests/plain/.
- **The full-size loads, importing the package and the examples here,** by the scripts in test/.
  They check answers and not times, so a shortcut that was never taken would only show in the
  benchmarks.
- **That a caller can be released.** Its release proves these claims again, for the code that it
  uses. test/release.sh releases one caller, and slow/callers.sh one for each call. The gate doesn't
  run slow/, so run that after changing the code or its claims.
