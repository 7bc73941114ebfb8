# Reviews

## 2027-01-06, at cbd4560

One bug, which damages the screen. No accepted input was lost, doubled or reordered, and nothing
panicked.

### What was tried
- 6,000 random sessions, of about 7 million keys, through a built program that imports the package.
  They mixed edits, Up, stray bytes, batches, writes, modes, timeouts and full buffers, with lines
  of 1 to 512 bytes. Each answer, line, cursor and picture agreed with a separately written model.
- The echo on a real terminal, tmux, with tabs, accents, wide characters and a wrapped row.
- The gaps that README.md and NOTES.md name, the least output room that several keys need, the
  longest timeout at the clock's ends, and writes of 50 MB, which take under half a second.
- The busy office, whose calls took 2.9 s, and 20 million keys of Up and a small edit, in 1 s.

### Bug: a color that's split between two writes swallows the half-typed line and rubs out the prompt
**Input.** On a new console, the job writes `cab> `. Type `12 High St`. The job writes ESC `[3`, and
then `2m`, as one that passes its text on in blocks could. Collect the output after each call.

**Right answer.** The row shows `cab> 12 High St` after each write. It ends that way if the color is
in one write, or if nothing is half typed. Rule 3 in NOTES.md has the line look cleanly typed,
within README.md's limits. The only harm that those give for a split escape is shifted tab stops,
and this row has no tab.

**What it did.** In tmux, the row shows `cab> igh St` after the first write, though `half_typed()`
is still `12 High St`. After the second it shows `c2m12 High St`, and the prompt stays that way
after Ctrl-U. Both writes return `:all`.

The terminal can even obey the booking. Write `cab 7 is free`, a newline and `cab> `, type
`2J Mill Rd`, and write ESC `[` and then `32m`. The whole screen is cleared, message and all.

### For the owner to decide
These follow README.md and NOTES.md, but could hurt a user. Each was seen.

1. **Should a handover clear the line that Up remembers?** Enter `PIN 4929`, and hand the console on
   as README.md shows. Up and CR show it and give it to the next job. Card digits can get there too.
   If a raw read times out after 8 of 16 and the job sets cooked mode, the other 8 are echoed, and
   after CR, Up brings them back even past a Ctrl-C.
2. **Should the keys after a refused Up still act?** With a line of 20 and an input of 32, enter
   `14:30 Grand Hotel` and leave it unread. Type Up, Home, Word Right, Delete twice, `45` and CR.
   Up is refused with a bell, so the job reads the booking `45`, which also replaces the remembered
   line. With `cancel 7` half typed, Up and CR enter `cancel 7`. This bears on the open question in
   NOTES.md. The default sizes need about a hundred unread bookings for it.
3. **Should a line that lost keys to a full input still be entered?** With a line of 20 and an input
   of 24, leave that same booking unread and type `cab to 12`. The job reads. Type `8 High St` and
   CR, and it reads `cab t8 High St`. The bell rang and the caller was told, but the job isn't.
4. **Should a job's text that ends in CR be covered?** With `12 High St` half typed, the job writes
   `cab 7 is free` and CR, and then a newline. Only `ree` is left of the message, though the
   dispatcher pressed no key. In one write it's whole.
5. **Should a lone ESC time out?** Press it by mistake, and much later enter `[12] High St`. The
   job reads ` High St`, with no report but a bell. Also, a console that sends ESC `OD` for Left
   turns `Hgh`, two Lefts and `i` into `HghODODi`, with no bell.
6. **Should ESC `(B` take no columns?** xterm's usual reset of colors starts with it. After `cab> `
   and that reset, `7`, Tab and `x` put the `x` in column 14, and not 8.
7. **Is a paste inside a long line fast enough?** Each byte redraws the rest of the line. Typing
   before 85 Japanese characters runs at 400,000 keys a second, against 80 million for plain
   bookings. With a larger line, 64 KB typed before another 64 KB takes 10 s.

The limits that the owner has already settled aren't listed again.
