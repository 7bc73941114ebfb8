# Notes

## Open questions about the spec
None.

## Rules that must always hold
1. What I type reaches the job once and in order, unless I erase it or interrupt, and CR LF for
   Enter counts as one key.
2. If a buffer has no room for my key, that's reported, and nothing that I typed earlier is harmed.
3. However I edit a line, it looks as though I'd typed what's left without a mistake, within the
   limits that README.md gives for the screen.
4. An interrupt key always works, and signals the job in the foreground and no other.
5. A raw read ends as soon as enough bytes have come or its time is up, and no sooner.
6. A console's buffers never grow.
7. Setting what's already set never delays a read.
8. A full line or input never leaves part of a character in a line that I'm editing.

## Other rules that a user would notice
- A tab is echoed as spaces, up to the next multiple of 8 columns, counting the prompt.
- A control character is echoed as two, such as `^A`. A byte that isn't part of a whole UTF-8
  character, a character that's unsafe to print and an accent that starts a line are echoed as `?`.
  The job still reads the bytes that were typed.
- In cooked mode, each byte that's refused for a full line or input rings the bell.
- The input keeps a byte back for the newline, so a line that's been started can always be entered.
- As many unread ends of file and lines as the input has bytes also fill it.
- A raw read doesn't wait for more bytes than the reader's buffer or the input can hold.
- A raw read's deadline is a fixed time, so if the clock goes back, the read waits that much longer.
- In cooked mode, an interrupt is echoed as `^C` or the like, and starts a new row. It doesn't throw
  away output. If the output is too full to show it, the caller is told, and it works all the same.
- A half-typed line stays on the screen after a change to raw mode, and can't be edited any more.
- Any job may write, and its newlines become CR LF in both modes.
- A job's row that doesn't fit waits until more than 1,000 bytes of it do. It's then cut before the
  last CR, backspace or escape among them, if there is one.
