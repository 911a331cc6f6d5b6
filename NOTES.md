# Notes

## Open questions
SPEC.md is a short brief, so these were decided without the owner.
- **How long is a strip?** As long as its tone, up to `--strip`. A short tone isn't looped or padded, so a note that outlasts it counts as cut short.
- **Is one long note a chord?** No. Releasing it would release everything that's held, so it gets no suggestion until another key can sound through the gap.
- **Does a strip that has run out still slow the shaft?** No. It waits silently at its end until its key is released.

## Rules that must always hold
1. No strip is read beyond either end.
2. A key that's pressed while its strip rewinds starts from wherever the tape has reached.
3. More strips never make the shaft faster, and never stop it. One strip plays in tune.
4. Every note that runs out of tape is listed, and no other note is.
5. Suggestions keep every pitch: each of my notes still starts and ends when I wrote it, and no key is down where I didn't have it down.
6. Suggestions never release all the notes of a held chord together.
7. My performance and my tones are never overwritten.

## Other rules
- Keys move on whole milliseconds. A strip has run out when it has less than a millisecond of tape left.
- A key that's struck while it's down is released and pressed at that instant, with no time to rewind, and stays down until the later of the two notes ends. Two that start together are one note.
