# taxitty

taxitty is a terminal line discipline for the consoles of a simulated taxi office. It sits between a
console and the jobs that read from it. A dispatcher types a booking, sees it echoed and fixes any
mistakes, and the job gets the finished line when Enter is pressed. A job can also take keys one by
one, with a timeout, and Ctrl-C interrupts a job that's stuck.

You make one `Tty` for each console. It does no input or output, and it never waits. You pass it the
keys and the simulated time, and you collect from it the bytes for the screen and the lines for the
job. It allocates all of its memory when it's made.

## Taking a booking

Make a program, and add the package to it.

```sh
stet new office tool empty
cd office
stet add PATH/TO/THIS/FOLDER dispatch/taxitty
```

Put this in src/main.stet. It shows a prompt, types a booking, collects the echo and reads the line.

```stet
import dispatch/taxitty { Job, Tty }

// Sends all that's waiting in the console's output to the screen.
fn collect(edit tty: Tty, edit screen: List<u8>) {
  var buffer = [u8(0); 256]
  loop {
    count = tty.take_output(edit buffer)
    if count == 0 { return }
    screen.extend(buffer[..count])
  }
}

fn main() {
  bookings = Job(1)
  var tty = Tty.new(bookings), screen = List<u8>()

  // The job shows its prompt.
  if tty.write("cab> ") is :full(_) { Console.print("the prompt didn't fit") }
  collect(edit tty, edit screen)

  // The dispatcher mends a slip with two presses of Delete, which is the byte 7F.
  for key in "12 Hihg\u{7f}\u{7f}gh St\r".bytes {
    match tty.press(key) {
      :accepted => {}
      :full(buffer) => Console.print("a key was refused, as the {buffer.name} is full")
      :interrupted(sent) => Console.print("job {Int(sent.job)} gets {sent.signal.name}")
    }

    collect(edit tty, edit screen)
  }

  // Each backspace is printed as <, so that you can see it.
  Console.print("screen: {screen.utf8_lossy().trim_end().replace("\u{8}", "<")}")

  // The job reads the booking, which ends with a newline.
  var line = [u8(0); 1024]
  if tty.read(bookings, edit line, Moment.epoch()) is :bytes(count) {
    Console.print("booking: {line[..count].utf8_lossy().trim_end()}")
  }
}
```

Run it with `stet run`, and it prints:

```text
screen: cab> 12 Hihg< << <gh St
booking: 12 High St
```

Each Delete is echoed as a backspace, a space and a backspace, so a real screen would show
`cab> 12 High St`.

The example collects the output after every call, and so it always has room for the next key. If you
collect less often, `press` may answer `:full(:output)`. Collect the output then, and press the key
again. After `:full(:line)` or `:full(:input)`, drop the key and carry on, so that it doesn't hold
up an erase or an interrupt. When `write` answers `:full(count)`, collect the output, and write the
text from `count` on.

demo/main.stet has those loops, along with batches of keys, an interrupt and a raw read. To see it,
run `stet run demo/main.stet` in this folder.

## Calls

A console starts in *cooked mode*, where keys are echoed and edited, and read a line at a time. In
*raw mode* they're passed on as they are, with no echo, which suits a menu or a card's number. One
job at a time is in the *foreground*. Only that job can read, and only it is signaled.

| Call | What it does |
|-|-|
| `Tty.new(job, sizes)` | Makes a console with `job` in the foreground. The sizes can be left out. |
| `press(key)` | Takes one byte, and says whether it was accepted, didn't fit or raised a signal. |
| `press_all(keys)` | Does the same for a batch, and stops at the first key that isn't simply accepted. |
| `take_output(edit buffer)` | Collects bytes for the screen. |
| `read(job, edit buffer, now)` | Gives the foreground job a line or raw bytes, or says when to ask again. |
| `cancel_read()` | Gives up a waiting read, so that the next gets its full timeout. |
| `write(text)` | Shows any job's text, with CR LF for each newline, and moves a half-typed line after it. |
| `set_mode(mode)` | Switches to `:cooked`, or to `:raw(Raw { enough: 4, timeout: 100ms })`. |
| `set_foreground(job)` | Gives the console, and its unread input, to another job. |
| `hand_on(job)` | Gives it to a job in cooked mode, with nothing left of what was typed before. |
| `half_typed()` | Returns the line that's being edited. In raw mode that's empty. |
| `cursor()` | Says how many of its bytes are before the cursor. |

Delivering a signal is up to you. Do that before you change the foreground.

`set_foreground` keeps the unread input, the half-typed line and the line that Up brings back. So
the next job could read card digits that were typed unseen. To give the console to a job that
mustn't see those, use `hand_on`, and ask for a secret in raw mode, where nothing is shown or
remembered.

```stet
fn hand_on(edit tty: Tty, next: Job, edit screen: List<u8>) {
  while tty.hand_on(next) is :output_full { collect(edit tty, edit screen) }
}
```

## Keys

| Key | In cooked mode |
|-|-|
| CR, LF or CR LF | Passes the whole line on, with a newline. |
| Ctrl-D | Passes it on without one. On an empty line, it's an end of file. |
| Delete or Ctrl-H | Erases the UTF-8 character before the cursor, along with its accents. |
| Ctrl-W | Erases any spaces and tabs before the cursor, and then the word before them. |
| Ctrl-U | Erases the whole line. |
| Ctrl-C, Ctrl-\\, Ctrl-Z | Throws away all unread input and the line, and signals `:interrupt`, `:quit` or `:suspend`. |
| Left, Right: ESC `[D`, ESC `[C` | Moves over one character, as Delete counts them. |
| Word Left: ESC `[1;5D` | Moves over what Ctrl-W would erase. |
| Word Right: ESC `[1;5C` | Moves over any spaces and tabs, and then the next word. |
| Home: ESC `[H` or ESC `[1~` | Moves to the line's start. |
| End: ESC `[F` or ESC `[4~` | Moves to its end. |
| Forward Delete: ESC `[3~` | Erases the character after the cursor. |
| Up: ESC `[A` | Replaces the line with the last one that was entered, and moves to its end. |

## What's proved

specs/ describes a console with no buffers or shortcuts. Each call is proved to give just the answer
and have just the effect that's written there, for any sizes, keys and times. The one thing that's
left open is where `write` cuts a row of more than 1,000 bytes. These are the main results.

- **Input arrives once and in order.** Accepted text goes in at the cursor, and reaches the reader
  in the order in which it stands in the line. It's only lost by being erased, replaced by Up, or
  thrown away by an interrupt or a handover. CR LF for Enter counts as one key.
- **A full buffer is reported, and harms nothing.** A key is refused just when the line, the input
  or the output lacks room for it, or in cooked mode for its whole character. What was typed is left
  as it was. Once the output has been collected, it has room for any key, and a line that's been
  started can be entered or erased.
- **A line gets all of a UTF-8 character or none of it,** so long as the mode stays cooked, the
  console isn't handed on and you press a key again after `:full(:output)`.
- **An interrupt always works, and only signals the foreground job.** Unless raw mode has
  `passes_interrupts` set, every interrupt key signals, however full the buffers are, and no other
  key does. Only `set_foreground` and `hand_on` change the foreground, and a background job reads
  nothing.
- **The keys do what the table says.** A move never changes the line, and an erase takes off just
  its character, word or line. A full line or input never refuses a key sequence, apart from Up. Up
  brings back just the last line that Enter passed on since any handover, not counting empty ones,
  and never a key that arrived in raw mode.
- **The echo is exact.** The bytes of each echo and each write are just those in specs/, and
  `take_output` gives them once and in order. Erasing at the line's end backs up to the column where
  the surviving text would end if it had been typed cleanly, counting the prompt, tabs, wide
  characters and accents. Nothing is echoed in raw mode.
- **A read ends on time.** A raw read ends once enough bytes have come or its time is up, and no
  sooner. Setting what's already set never delays it. No read gets any of a half-typed line, unless
  a change to raw mode has passed that on.
- **A job's rows are kept whole.** `write` takes every row that fits, and never cuts one of up to
  1,000 bytes. What it sends never ends inside a color or another ESC `[` sequence, unless more than
  64 bytes would have had to wait.
- **A handover leaves nothing that was typed.** The console is just like a new one, apart from
  what's on the screen or on its way there, and an Enter that awaits its LF.
- **A batch does just what its keys would,** one at a time. It never goes past a key that signals.
- **Memory is fixed.** No buffer holds more than its stated size, and using a console never
  allocates.
- **Every call that changes a console ends, and no call panics,** unless a row of the screen grows
  past 2^56 columns or you break one of the rules that are checked at run time. Those are that a
  reader's buffer isn't empty, that each size and `enough` is from 1 to 2^32 - 1, that the input is
  larger than the line, and that a timeout isn't negative.

The proofs share `unicode.char_width` and `is_unsafe_to_print` with the code, so they don't show
that those suit your screen. They assume the claims of Stet's own libraries, and that there's memory
for a new console.

## What's only tested

- **How the screen looks.** The proofs stop at the bytes that are sent. Random sessions on a
  simulated screen check that an edited line of up to about 700 bytes looks as though it had been
  typed cleanly, with the cursor in its place. Others check Up, handovers, a job's text that has to
  be cut, colors that are whole or split, and a line that only just fits its row.
- **That specs/ says what was meant.** The same sessions are compared with a separate model, in
  tests/model.tests. Apart from `hand_on`, the package is also compared with its untuned version in
  tests/plain/.
- **The full-size loads, importing the package and the examples here.** The scripts in test/ run
  those. They check answers and not times, so a shortcut that was never taken would only show in the
  benchmarks.
- **That a program which uses the package can be released.** Its release proves these claims again,
  for the code that it uses. test/release.sh releases one such program, and slow/callers.sh one for
  each call.

## The details

You can skip the rest until you need an exact rule or a limit.

### The screen, and its limits

The screen has to understand backspace, CR and LF, and to stop a job's tabs every 8 columns.

- Rows don't wrap. On a screen that wraps them, erasing or moving may not back up into the row
  above.
- The screen's width isn't known, and its cursor may stay in the last column when that's filled. A
  line that fits its row looks right when it's typed, brought back by Up or moved there after a
  job's text. But once it reaches the last column, erasing, inserting or moving in it can back up
  too far, rub out the wrong characters or some of the prompt, and leave the last column as it was.
  That includes the erasing that Up, a write or a handover does to take such a line off the screen,
  so what they draw next can start a column early. The job still reads what was typed.
- A character that's typed just before a stray byte or an accent, or whose first byte has been shown
  as a stray, has a `?` for each byte until it's whole. Those count toward reaching the last column.
- Each character takes the columns that `unicode.char_width` gives, so the parts of an emoji are
  counted apart. On a screen that joins them, erasing them can rub out part of the prompt, and
  moving over them can put the cursor in the wrong column.
- Erasing doesn't restore a job's text that typing covered. In a field such as `____`, it leaves
  blanks.
- A job's row of more than 1,000 bytes may be damaged where it's cut.
- A job's escapes are sent as they are. A sequence of ESC, `[`, any bytes from 20 to 3F and one from
  40 to 7E, such as a color, takes no columns. If it moves the cursor, that isn't followed. In any
  other escape, the printable bytes count as text. Each of those can shift the tab stops for the
  rest of the row.
- Don't split a sequence of more than 64 bytes between writes, or any other kind of escape. Those 64
  include any sequences just before it that an ESC cut short. The screen could take the echo for the
  rest of it, and so lose some of the line, rub out the prompt, show the rest as text or obey the
  line, which can even clear the screen. The job still reads what was typed.

### Editing

Text goes in at the cursor. An edit inside the line blanks the rest of it, sends the echo that
typing the new rest would, and backs up to the cursor. Enter, Ctrl-D, an interrupt and a change to
raw mode leave the screen as if the cursor had been at the line's end. Only typing, a handover and a
change of mode move the cursor within the line.

A stray byte or an accent can leave the cursor inside a character. More text then goes in just
there. But the cursor is shown at that character's end, and a move or an erase starts from its end.

A character of several bytes is shown in one piece, once its last byte has come, and any rest of the
line is drawn over what was there. `half_typed` and `cursor` count each byte at once. Any other key,
or a change to raw mode, shows the bytes that had come as `?`. Up and `write` send each character in
one piece too.

An LF is the second half of an Enter if the last key that wasn't refused was a CR in cooked mode,
whatever other calls came between them. It's accepted however full the buffers are, and is neither
echoed nor read. So a Ctrl-J straight after a CR does nothing, however much later it comes. The LF
after a CR that was typed in raw mode is a key of its own, which ends a line if the mode is cooked
by then.

### Key sequences

A key sequence is ESC, `[`, any bytes from 20 to 3F and one from 40 to 7E. It's neither echoed nor
read, and acts at its last byte. One that isn't in the table, such as Down, rings the bell.

A byte that can't continue a sequence drops what came of it, and is then taken as usual. So ESC
can't be typed into a line, and a console that sends ESC `OD` for Left types `OD`. A lone ESC never
times out, so a `[` after it starts a sequence however much later it comes. A change of mode or a
handover drops an unfinished sequence, and reads, writes and `set_foreground` don't.

### Up

A console remembers the last line that Enter passed on, without its newline, whether or not it has
been read and whichever job it was for. An empty line doesn't count, nor does anything that Ctrl-D
or a change of mode passes on. Any of a secret that's typed before raw mode starts, or after it
ends, is ordinary text, and can be remembered.

The line outlasts reads, writes, interrupts and changes of mode and foreground, but not a handover.
Editing doesn't change it, so Up again brings it back afresh. Up echoes each character as typing it
would, and each stray byte as `?`. Until there is a line, it just rings the bell.

Up brings back all of its line or none. If that line and a newline don't fit behind the unread
lines, Up's last byte gets `:full(:input)` and rings the bell. That ends the sequence, and leaves
the half-typed line and the cursor as they were.

### Reads and modes

In either mode, a read first gets as much of the oldest finished line as fits, or its end of file.
`:bytes` is never 0, and the rest of the reader's buffer is left alone. With no finished line, a
cooked read waits.

A raw read then ends when `enough` bytes have arrived, or `timeout` after it began. As many as the
reader's buffer or the input can hold count as enough. An interrupt, `cancel_read`, a handover and a
change of the mode, its settings or the foreground each restart the timeout. Setting what's already
set changes nothing. Raw mode passes key sequences on. The interrupt keys still work, unless
`passes_interrupts` is set.

A change of mode loses no text. A half-typed line becomes the first raw bytes, and unread raw bytes
become a finished line with no newline added. Lines that were already finished are still read first.

So a line with no newline may be unfinished. Besides Ctrl-D, it can be unread raw bytes, a booking
that was half typed at a change to raw mode and back, or the start of a line that didn't fit the
reader's buffer.

### Writes

`write` keeps room for an unfinished sequence and to redraw a half-typed line. It then takes the
whole rows that fit, which may be none. Only a row of more than 1,000 bytes may be cut, but that
doesn't protect a row that you split between writes yourself. An output that's been collected takes
all of a text of up to 500 bytes, and at least some of a longer one.

If a write ends with an ESC, or inside an ESC `[` sequence, up to 64 bytes of that count as taken
but aren't sent yet. They begin the next write, whichever job makes that, and an output that's been
collected takes just as much text after them. Only an interrupt or a change of foreground drops
them. So they outlast a change of mode, and a handover to the job that has the console already.

### Handovers

`hand_on` throws away the unread input, including lines that were typed ahead, the half-typed line
and Up's line, and sets cooked mode. It does so even for the job that has the console already. It
takes the half-typed line off the screen, as Ctrl-U does, and what had been passed on stays there.

If the output lacks room for that, it answers `:output_full` and changes nothing. With no half-typed
line, or an output that's been collected, it's always `:done`.

### Buffers

By default a line holds 512 bytes and all unread input 2,048, which `Sizes` changes. The output
holds 32 bytes for each byte of the line, and 1,024 more. A further 8 for each are kept back, so
that an interrupt or a change to raw mode can always take the cursor to the line's end, and another
64 for a write's unfinished sequence. With a copy of the last line for Up, that comes to about 26 KB
for a console.

In cooked mode, a UTF-8 character's first byte is refused unless there's room for all of it. The
report names the line if that lacks the room, and else the input. The rest of the character gets the
same report, even if room has been made since. Any other key ends that, unless it finds the output
full, and so does a change of mode or a handover. Raw mode takes each byte that fits.

A key that finds the output full changes nothing at all, so a sequence carries on when you press
that byte again. An edit inside the line sends the rest of the line again, so a paste there can fill
the output. This is the room that's needed in cooked mode, besides what's kept back.

| What's done | Bytes of room in the output |
|-|-|
| An interrupt, or the LF of an Enter | None. |
| Any other key | At least 17, and more where a row below says so. |
| An erase at the line's end | 3 for each column that it rubs out, and 4 more. |
| An edit inside the line | At most 32 for each byte from the first character that it changes to the line's end, and 17 more. That allows for each byte coming back as wide as a tab. |
| A move to the left | 1 for each column that it passes over, and 4 more. |
| A move to the right | 8 for each byte that it passes over, and 4 more. |
| Enter or Ctrl-D | 8 for each byte that End would pass over, and 17 more. |
| Up | 3 for each column before the cursor, 2 for each after it, 8 for each byte that it brings back, and 4 more. |
| A key while a character is arriving | 1 more for each of that character's bytes so far. Inside the line, it's 9 more for each, and 16 for each byte after the cursor. |
| A handover with a half-typed line | 24 for each byte of the line, and 4 more. |

### Speed

bench/busy.stet plays a busy office: 200 million keystrokes on 300 consoles in no fixed order, with
corrections, pastes, raw reads, messages and interrupts, and the echo collected and a read tried
after each. The calls take about 2.5 s on one 2.1 GHz core, and the whole program needs 8 MB.

bench/main.stet types 50 million keystrokes of one kind on 300 consoles:

| Input | A key at a time | In batches |
|-|-|-|
| Bookings with corrections | 0.3 s | 0.15 s |
| Accents, Japanese and emoji | 0.9 s | 0.7 s |
| Full lines of tabs, erased | 0.7 s | 0.7 s |
| Raw mode | 0.35 s | 0.06 s |

`press` is fastest if you collect the echo after each key, into a buffer of at least 8 bytes.
bench/unusual.stet times callers that don't, and buffers that stay full. bench/edits.stet times
editing inside a line of 4 MB, and bringing it back. A move takes time for what it passes over, an
edit for the rest of the line, and Enter and Up for the whole of it.

## Working on the package

| Where | What's there |
|-|-|
| taxitty.stet | The public types, the `Tty` and its claims, and the calls that set its mode and its job. |
| tty/ | The rest of `Tty`, with a file for each job. Start with pressing.stet. |
| The other files at the top | What a `Tty` is made of, such as its input, its output and its line's widths. |
| specs/ | The rules that the code is proved to follow. Start with key_steps.stet and state.stet. |
| tests/ | The tests. Like specs/, model.tests and plain/ have to stay independent of the code. |

`stet prove --thorough` proves the claims, and `stet test --thorough --scripts` runs the tests and
the scripts in test/. Neither runs `sh slow/callers.sh`, so run that after changing the code or its
claims.

package.counts tells the compiler which branches are common, and is worth about a tenth of the time.
After a large change, take it again:

```sh
stet build bench/busy.stet -o tmp/busy --profile --for-package -- tmp/busy 20000000
```
