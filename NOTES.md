# Notes

## Open questions
SPEC.md is a short brief, so these were decided without the owner.
- **How long is a strip?** As long as its tone, up to `--strip`. A short tone isn't looped or padded, so a note that outlasts it counts as cut short.
- **What's a held chord?** Both all the keys that are down, and the notes among them that were struck within 50 ms of each other. Neither is ever all up. So a chord that's rolled more slowly isn't told apart from a tune above it.
- **Is one long note a chord?** No. Releasing it would release everything that's held, so it gets no suggestion until another key can sound through the gap.
- **Does a strip that has run out still slow the shaft?** No. It waits silently at its end until its key is released.
- **May a suggestion cost another note its end?** Yes. Releasing keys speeds up the shaft, which can cut a note that only lasted thanks to drag, if that note gets no release of its own. It's then listed. The alternative is to withhold such releases, and lose the longer notes that they save.
- **Should a chord be staggered for the sake of a lone note that follows it?** Only as far as leaving it a quarter of a strip. So with `0 8 C3 E3` and `8 6 C3`, the second C3 loses 4 s that a longer release could have saved.
- **Should tones be filtered when they're moved up?** They aren't. Interpolation is linear, so a 10 kHz partial that's moved up two octaves is heard at 8 kHz. A filter would be slower, and supplying more tones avoids it.

## Rules that must always hold
1. No strip is read beyond either end.
2. A key that's pressed while its strip rewinds starts from wherever the tape has reached.
3. More strips never make the shaft faster, and never stop it. One strip plays in tune.
4. Every note that runs out of tape is listed, and no other note is.
5. Suggestions keep every pitch: each of my notes still starts and ends when I wrote it, and no key is down where I didn't have it down.
6. Suggestions never release all the notes of a held chord together.
7. My performance and my tones are never overwritten.

## Other rules
- Keys move on whole milliseconds. A strip has run out when it has less than a millisecond of tape left.
- A key that's struck while it's down is released and pressed at that instant, with no time to rewind, and stays down until the later of the two notes ends. Two that start together are one note.
- The shaft changes speed at once, a spring pulls at a steady speed, and rewinding is silent.
- A strip fades in over 4 ms, and out over the 4 ms before it's released or runs out. So a note of 1 ms is silent.
- A strip has the samples that come before its end. After the last of them there's silence, even if the tone goes on.
- Of two tones that are equally near a key, the higher is used. Tones are mixed to one 16-bit channel.
- In the folder of tones, hidden files and those that don't end in .wav are passed over. A WAV file that isn't named for a key, a second one for a key, or a link that leads out of the folder is refused. So is an output in that folder, or a link to a name in it, unless it's a pipe.
- `render` prints its report on standard error. So does `stagger`, if its score goes to the same file or pipe as standard output.
- An output file is written whole or not at all. Ctrl-C leaves nothing behind, but a kill or a power cut may leave a hidden file beside it, until it's next written.
- MIDI velocities, pedals, other controllers and the drum channel are ignored, and the other channels share one keyboard. A note lasts at least 1 ms, and one that isn't released in its own track ends at that track's next strike of its key, or with the track.
- The key to keep holding has to sound through the whole gap. It can be a note of the tune, unless another key of the same chord is already up. Several keys may be up at once, if there isn't time to take turns.
- If no note is cut, nothing is suggested. Otherwise releases are planned for a shaft at full speed, so a note that only lasts thanks to drag may get one.
- A note with enough tape may get a release, to leave some for a note that follows too soon on the same key.
