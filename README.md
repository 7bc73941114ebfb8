# taxitty

A terminal line discipline for simulated dispatch consoles. It sits between a console and the jobs
that read from it, and handles line editing, echo, raw input, read timeouts and interrupt keys. It
does no input or output and never waits: you pass it the keys and the simulated time.

Add it to a program with `stet add PATH/TO/THIS/FOLDER dispatch/taxitty`.

```stet
import dispatch/taxitty { Job, Tty }

fn main() {
  bookings = Job(1)
  var tty = Tty.new(bookings), buffer = [u8(0); 256]

  for key in "12 Hihg\u{7f}\u{7f}gh St\r".bytes {  // 7f is the Delete key.
    match tty.press(key) {
      :accepted => {}
      :full(which) => Console.print("the {which.name} is full")
      :interrupted(sent) => Console.print("{sent.signal.name} job {Int(sent.job)}")
    }

    _ = tty.take_output(edit buffer)  // Send this many bytes of the buffer to the screen.
  }

  if tty.read(bookings, edit buffer, Moment.epoch()) is :bytes(count) {
    Console.print(buffer[..count].utf8_lossy().trim_end())  // 12 High St
  }
}
```

demo/main.stet goes further, with prompts, batches, an interrupt and a raw read. Build it with
`stet build demo/main.stet -o tmp/demo`.

## Calls

| Call | What it does |
|-|-|
| `Tty.new(job, sizes)` | Makes a console in cooked mode, with `job` in the foreground. |
| `press(key)` | Takes one byte, and says whether it was accepted, didn't fit or raised a signal. |
| `press_all(keys)` | Does the same for a batch, up to the first key that isn't simply accepted. |
| `take_output(edit buffer)` | Collects bytes for the screen. |
| `read(job, edit buffer, now)` | Gives the foreground job a line or raw bytes, or says when to ask again. |
| `cancel_read()` | Gives up a waiting read, so that the next gets its full timeout. |
| `write(text)` | Shows a job's text, and moves a half-typed line after it. |
| `set_mode(mode)` | Switches to `:cooked`, or to `:raw(Raw { enough: 4, timeout: 100ms })`. |
| `set_foreground(job)` | Gives the console, and its unread input, to another job. |
| `half_typed()` | Returns the line that's being edited. |

## Keys

| Key | In cooked mode |
|-|-|
| CR or LF | Passes the line on, with a newline. |
| Ctrl-D | Passes it on without one. On an empty line, it's an end of file. |
| Delete or Ctrl-H | Erases a UTF-8 character, along with its accents. |
| Ctrl-W | Erases any spaces and tabs, and then the word before them. |
| Ctrl-U | Erases the line. |
| Ctrl-C, Ctrl-\\, Ctrl-Z | Throws away all unread input, and signals `:interrupt`, `:quit` or `:suspend`. |

In raw mode, nothing is edited or echoed. The interrupt keys still work, unless `passes_interrupts`
is set. A read ends when `enough` bytes have arrived, or `timeout` after it began.

A change of mode loses nothing. A half-typed line becomes the first raw bytes, and unread raw bytes
become a finished line with no newline added. Lines that were already finished are still read first.

## Buffers

By default a line holds 512 bytes and all unread input 2,048, which `Sizes` changes. The output holds
32 bytes for each byte of the line, and 1,024 more. That comes to about 21 KB for a console.

After `:full(:output)`, collect the output and press the key again. After `:full(:line)` or
`:full(:input)`, drop the key and carry on, so that it doesn't hold up an erase or an interrupt.

The screen has to understand backspace, CR and LF. Its rows mustn't wrap, and each character takes
the columns that `unicode.char_width` gives.

## Speed

bench/busy.stet plays a busy office: 200 million keystrokes on 300 consoles in no fixed order, with
corrections, pastes, raw reads, messages and interrupts, and the echo collected and a read tried
after each. The calls take about 2.5 s on one 2.1 GHz core, and the whole program needs 7 MB.

bench/main.stet types 50 million keystrokes of one kind on 300 consoles:

| Input | A key at a time | In batches |
|-|-|-|
| Bookings with corrections | 0.3 s | 0.15 s |
| Accents, Japanese and emoji | 0.9 s | 0.7 s |
| Full lines of tabs, erased | 0.7 s | 0.7 s |
| Raw mode | 0.35 s | 0.06 s |

`press` is fastest if you collect the echo after each key, into a buffer of at least 8 bytes.
bench/unusual.stet times callers that don't, and buffers that stay full.

package.counts tells the compiler which branches are common, and is worth about a tenth of the time.
After a large change, take it again:

```sh
stet build bench/busy.stet -o tmp/busy --profile --for-package -- tmp/busy 20000000
```

## What's proved

These hold for every call that returns.

- A signal names the foreground job, and only `set_foreground` changes which that is. A background
  job reads nothing. `press` signals for every active interrupt key, however full the buffers are,
  and for no other key.
- A byte of text that `press` accepts goes behind all the others, and one that it refuses leaves them
  as they were. Erasing only shortens the half-typed line, and an interrupt leaves no unread bytes.
- A read takes the oldest bytes and removes just those. Writing, collecting output and changing the
  mode or the foreground never add, lose or reorder input.
- Once a console is made, using it never allocates.

## What's only tested

Random sessions are compared with a plain model and a simulated screen, for:

- how the echo looks, and how much each key erases
- when a read is ready or times out, and where lines and ends of file fall
- that a key is refused only when a buffer is full

The package is also compared with its plain, untuned version in tests/plain/, for every answer and
every byte of output. `press_all` is tested to have the same effect as `press` on each key. That no
buffer is overrun is checked at run time, as are the ranges of sizes and timeouts and that a
reader's buffer isn't empty.
