# Reviews

## 2027-01-06, at cbd4560

One bug, which damages the screen. No accepted input was lost, doubled or reordered, and nothing
panicked.

### What was tried
- 6,000 random sessions, of about 7 million keys, through a built program that imports the package.
  They mixed edits, Up, stray bytes, batches, writes, modes, timeouts and full buffers, with lines
  of 1 to 512 bytes. Each answer, line, cursor and picture agreed with a separately written model.
- The echo on a real terminal, tmux, with tabs, accents, wide characters and a wrapped row.
- The gaps that README.md and NOTES.md name, the least output room that several keys need, the
  longest timeout at the clock's ends, and writes of 50 MB, which take under half a second.
- The busy office, whose calls took 2.9 s, and 20 million keys of Up and a small edit, in 1 s.

### Bug: a color that's split between two writes swallows the half-typed line and rubs out the prompt
**Input.** On a new console, the job writes `cab> `. Type `12 High St`. The job writes ESC `[3`, and
then `2m`, as one that passes its text on in blocks could. Collect the output after each call.

**Right answer.** The row shows `cab> 12 High St` after each write. It ends that way if the color is
in one write, or if nothing is half typed. Rule 3 in NOTES.md has the line look cleanly typed,
within README.md's limits. The only harm that those give for a split escape is shifted tab stops,
and this row has no tab.

**What it did.** In tmux, the row shows `cab> igh St` after the first write, though `half_typed()`
is still `12 High St`. After the second it shows `c2m12 High St`, and the prompt stays that way
after Ctrl-U. Both writes return `:all`.

The terminal can even obey the booking. Write `cab 7 is free`, a newline and `cab> `, type
`2J Mill Rd`, and write ESC `[` and then `32m`. The whole screen is cleared, message and all.

### For the owner to decide
These follow README.md and NOTES.md, but could hurt a user. Each was seen.

1. **Should a handover clear the line that Up remembers?** Enter `PIN 4929`, and hand the console on
   as README.md shows. Up and CR show it and give it to the next job. Card digits can get there too.
   If a raw read times out after 8 of 16 and the job sets cooked mode, the other 8 are echoed, and
   after CR, Up brings them back even past a Ctrl-C.
2. **Should the keys after a refused Up still act?** With a line of 20 and an input of 32, enter
   `14:30 Grand Hotel` and leave it unread. Type Up, Home, Word Right, Delete twice, `45` and CR.
   Up is refused with a bell, so the job reads the booking `45`, which also replaces the remembered
   line. With `cancel 7` half typed, Up and CR enter `cancel 7`. This bears on the open question in
   NOTES.md. The default sizes need about a hundred unread bookings for it.
3. **Should a line that lost keys to a full input still be entered?** With a line of 20 and an input
   of 24, leave that same booking unread and type `cab to 12`. The job reads. Type `8 High St` and
   CR, and it reads `cab t8 High St`. The bell rang and the caller was told, but the job isn't.
4. **Should a job's text that ends in CR be covered?** With `12 High St` half typed, the job writes
   `cab 7 is free` and CR, and then a newline. Only `ree` is left of the message, though the
   dispatcher pressed no key. In one write it's whole.
5. **Should a lone ESC time out?** Press it by mistake, and much later enter `[12] High St`. The
   job reads ` High St`, with no report but a bell. Also, a console that sends ESC `OD` for Left
   turns `Hgh`, two Lefts and `i` into `HghODODi`, with no bell.
6. **Should ESC `(B` take no columns?** xterm's usual reset of colors starts with it. After `cab> `
   and that reset, `7`, Tab and `x` put the `x` in column 14, and not 8.
7. **Is a paste inside a long line fast enough?** Each byte redraws the rest of the line. Typing
   before 85 Japanese characters runs at 400,000 keys a second, against 80 million for plain
   bookings. With a larger line, 64 KB typed before another 64 KB takes 10 s.

The limits that the owner has already settled aren't listed again.

## 2027-01-06, at 02811a0

A second review of the same code, which looked where the first didn't. Two more bugs: one stops a
caller's release, and one damages the screen. Nothing panicked. The bug above is still open.

### What was tried
- Building, proving and releasing programs that import the package.
- 400,000 random calls, with interrupts, background reads, a clock that goes back and output that's
  seldom collected. Plain, development and JavaScript builds gave the same answers. All 4,058
  signals named the foreground job, and no background job read anything.
- 5,000 edited lines on tmux 3.3a, against their final text sent straight to it. They had Thai,
  Hindi, Korean, emoji, invisible characters and stray bytes, and ended in Enter, Ctrl-D, Ctrl-C or
  raw mode. Two differed, each over a character that tmux doesn't know, as in question 4. Another
  5,000 all agreed on Vim's `:terminal`, without stray bytes or characters of no width.
- Every character's width against the C library's, and typing at a screen's right edge.
- A change of mode or job in the middle of a key, a line or a read.
- The demo and the four benchmarks. README.md's times and sizes are about right.

### Bug: a program that calls `write` can't be released
**Input.** Make a program with `stet new office tool empty`, add the package as README.md says, and
run `stet release` with this as src/main.stet:

```stet
import dispatch/taxitty { Job, Tty }

fn main() {
  var tty = Tty.new(Job(1))
  if tty.write("cab> ") is :all { Console.print("written") }
}
```

**Right answer.** It's released. SPEC.md asks for a package that other programs import, and a prompt
needs `write`. README.md's first example, which never writes, is released.

**What it did.** It built nothing, and ended with:

```
release: FAILED: 2 claims aren't proved (deps/dispatch.taxitty/output.stet:467, deps/dispatch.taxitty/output.stet:468).
```

It's the same with `--thorough --fresh`, after `stet prove deps` has passed, and with demo/main.stet
as the program. The caller's `stet prove` fails too. The search reaches its limit, and doesn't say
that either claim is false. `stet build` works, and the package's own folder proves both claims.

### Bug: a character in the last columns of a row rubs out the one before it
**Input.** On a screen of 80 columns, the job writes `cab> `. Type this and CR, singly or in a batch.
It just fills the row.

```
14:30 Mrs Tanaka, two bags, from the Grand Hotel to the airport, gate 128東
```

**Right answer.** The row ends in `gate 128東`, as it does when the same text is sent straight to the
screen. README.md only warns of erasing or moving into the row above. This line fits one row, and no
key erases or moves.

**What it did.** The row ends in `gate 12東?`, while the job reads `gate 128東`. That's on tmux with
wrapping off (ESC `[?7l`), and on Vim's terminal with it on or off. With it on, tmux is right. Vim's
terminal also loses a character before `é`, `€`, `’` or an emoji in the last few columns.

### For the owner to decide
These follow README.md and NOTES.md, but could hurt a user. Each was seen.

1. **Should a handover take the half-typed line off the screen?** After `cab> `, type `cancel `, and
   hand the console on as README.md shows. Type `7` and CR. The row shows `cab> cancel 7`, but the
   new job reads `7`, and no bell rings.
2. **Should a half-typed booking answer a raw menu?** With `7 Mill Rd` half typed, the job sets raw
   mode, asks `which cab? ` and reads a byte. It gets `7`, though nobody has answered.
3. **Should a job be told that the rest of its line has gone?** Enter `cancel 128`, of which job 1
   reads 8 bytes. Job 2 takes the foreground and gets a Ctrl-C. Give it back, and enter `7`. Job 1,
   which had no signal, has now read `cancel 17` and a newline. If job 2 reads instead, it gets `28`
   and a newline, like a whole booking.
4. **Which screens must the echo suit?** On Vim's terminal, `Cafe`, CC 81 and ` Rouge` show with no
   accent, and `पुणे 12` shows as `पण 12`. Both are right when sent straight to it, and on tmux. On
   tmux, an emoji that's too new for it (U+1FA77) and Delete turn `cab> ` into `cab`.
5. **Should the rest of a key outlast raw mode?** Answer "press any key" with Up. If the job reads
   the ESC and sets cooked mode before the rest comes, the next booking is read as `[A12 High St`.
   With `é`, it starts with the byte A9, and isn't valid text.
6. **Should other spaces end a word?** One Ctrl-W erases all of `田中　東京駅　三時`, whose spaces are
   the Japanese U+3000, and all of a pasted `12 High St` whose spaces are U+00A0.
7. **Should CR NUL count as one Enter?** Telnet can send that. Each booking after the first then
   starts with a NUL, shown as `^@`. A console's Ctrl-S and Ctrl-Q get into a booking too.
