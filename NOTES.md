# Notes

## Rules that must always hold
1. The job reads just the line that I edited, with nothing lost, doubled or added, unless I
   interrupt or the console is handed on. Its bytes come in the order in which they stand in it, and
   lines and raw bytes in the order in which I typed them. CR LF for Enter counts as one key.
2. If a buffer has no room for my key, that's reported, and nothing that I typed earlier is harmed.
   A full line or input never leaves part of a character in a line that I'm editing.
3. My line looks as though I'd typed it cleanly, with the cursor shown at my place, however it was
   edited, brought back by Up or moved after a job's text. If it fits its row, that's how it looks
   when it's sent straight to the screen. Splitting a color between writes harms neither my line nor
   the job's text. All of this is within the limits that README.md gives for the screen.
4. Moving the cursor never changes the line, and a full line or input never prevents it.
5. Up brings back just the line that I last entered, and never anything that I typed in raw mode. An
   empty line doesn't count, nor does what Ctrl-D or a change of mode passes on.
6. An interrupt key always works, and signals the job in the foreground and no other.
7. A raw read ends as soon as enough bytes have come or its time is up, and no sooner. Setting
   what's already set never delays a read.
8. After a handover, no read and no key brings back anything that was typed before it, and the
   screen no longer shows the half-typed line.
9. A console's buffers never grow.
10. A caller can be released, whichever calls it makes.

## Other rules that a user would notice
- A tab is echoed as spaces, up to the next multiple of 8 columns, counting the prompt.
- A control character is echoed as two, such as `^A`. A byte that isn't part of a whole UTF-8
  character, a character that's unsafe to print and an accent that starts a line are echoed as `?`.
  The job still reads the bytes that were typed.
- A character that's still arriving stays unshown through reads, writes and changes of foreground,
  however long its next byte takes.
- In cooked mode, each byte that's refused for a full line or input rings the bell.
- A key sequence's bytes count as keys, so its ESC parts a CR from an LF, and ends the refusal of a
  character.
- While the cursor is inside a character, the bytes before it are counted up to where the next one
  would go, and not up to where it's shown.
- A move or Forward Delete with nothing to pass over still takes the cursor to the end of a
  character that it was left inside. An Up that only rings the bell doesn't.
- The input keeps a byte back for the newline, so a line that's been started can always be entered.
- As many unread ends of file and lines as the input has bytes also fill it.
- A raw read's deadline is a fixed time, so if the clock goes back, the read waits that much longer.
- In cooked mode, an interrupt is echoed as `^C` or the like, and starts a new row. It doesn't throw
  away output. If the output is too full to show it, the caller is told, and it works all the same.
  That only happens if an earlier interrupt or change to raw mode has used the room that's kept
  back.
- A half-typed line stays on the screen after a change to raw mode, and can't be edited any more.
- A job's row that doesn't fit waits until more than 1,000 bytes of it do. It's then cut before the
  last CR, backspace or escape among them, if there is one.
