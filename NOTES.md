# Notes

## Open questions about the spec
- **When does a raw read's timeout start?** Here it starts when the job first asks, and later bytes
  don't restart it, so no read waits longer than its timeout. Unix restarts it at every byte.
- **Do the consoles' rows wrap?** The spec gives no width, so a row is taken to be as long as it
  needs to be. On a screen that wraps, erasing couldn't back up into the row above.

## Rules that must always hold
1. What I type reaches the job once and in order, unless I erase it or interrupt.
2. If a buffer has no room for my key, that's reported, and nothing that I typed earlier is harmed.
3. However I edit a line, it looks as though I'd typed what's left without a mistake.
4. An interrupt key always works, and signals the job in the foreground and no other.
5. A raw read ends as soon as enough bytes have come or its time is up, and no sooner.
6. A console's buffers never grow.
