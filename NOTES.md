# Notes

"I" is the musician. There are no open questions.

## Rules that must always hold

### The keyboard
- No strip is read beyond either end.
- A key that's pressed while its strip rewinds starts from wherever the tape has reached.
- More strips never make the shaft faster, and never stop it. One strip plays in tune.
- Every note that runs out of tape is listed, and no other note is.

### Suggestions
- Suggestions keep every pitch, and never release all the notes of a held chord together. Each of my notes still starts and ends when I wrote it, or with `--pedal` ends when the pedal lets it go, and no key is down where I didn't have it down. In a saved MIDI file, all this holds of the chosen part alone.
- A lone long note, under a tune that has tape enough, is saved whenever one allowed release would save it at full speed.

### Files
- My performance and my tones are never overwritten.
- Read back with the same options, a saved MIDI file is exactly the performance that `stagger` described, with the same notes and the same cuts, even where I strike a key twice or never release it.
- Saving my MIDI file removes, moves and alters nothing that I wrote, and adds nothing outside the chosen part.

### The pedal
- The pedal only holds keys longer. It never drops, moves or shortens a note, or sounds a key that I didn't strike.
- Without `--pedal`, a pedal changes no answer, so my pedal may catch a saved release.
- With `--pedal`, no release that's added to my song is caught by the pedal of its own track and channel, even for a player that takes events in order. No other pedal counts.

## Other rules
These are the ones that neither SPEC.md nor README.md gives.

### Keys, strips and sound
- Keys move on whole milliseconds. A strip has run out when it has less than a millisecond of tape left. It then waits silently at its end until its key is released, and doesn't slow the shaft.
- A key that's struck while it's down is released and pressed at that instant, with no time to rewind, and stays down until the later of the two notes ends. Two that start together are one note.
- The shaft changes speed at once, a spring pulls at a steady speed, and rewinding is silent.
- A strip has the samples that come before its end, and then silence, even if the tone goes on. A short tone isn't looped or padded, so a note that outlasts it counts as cut short.
- A strip fades in over 4 ms, and out over the 4 ms before it's released or runs out. So a note of 1 ms is silent.

### Tones
- A tone's sample rate is from 1,000 to 1,000,000 Hz. Tones are mixed to one 16-bit channel.
- Of two tones that are equally near a key, the higher is used.
- Tones aren't filtered when they're moved up. Interpolation is linear, so a 10 kHz partial that's moved up two octaves is heard at 8 kHz.
- Hidden files and those that don't end in .wav are passed over. A WAV file that isn't named for a key, a second one for a key, or a link that leads out of the folder is refused in one line, even if the link comes back in.
- One rare link is refused with a longer message. That's when I name the folder by a relative link such as `alias`, and C4.wav is linked to /elsewhere/alias/C3.wav while my folder has a C3.wav too.

### Reading a MIDI file, and choosing a part
- Velocities, and controllers other than the sustain pedal, are ignored. The chosen channels share one keyboard, and tempos come from every track.
- A note lasts at least 1 ms. One that isn't released in its own track ends at that track's next strike of its key, or with the track.
- Notes that aren't chosen make no sound or drag, belong to no chord, and don't count toward the 12 hours.
- Only a file's tracks are counted, and not its other chunks. A number may be listed twice. If an option is given twice, the last counts.
- A malformed list, 0, channel 10 or a channel above 16 exits 2. A track that the file lacks, a choice without notes, or a choice with a text score exits 1 and writes nothing. With no choice, a file without notes is just silent.

### Reading the pedal
- In a score, `pedal` is in lower case, and may share a line with keys. A bad start or length on its line is refused even without `--pedal`.
- Another value of 64 or more while a MIDI pedal is down changes nothing.
- A MIDI pedal counts toward the 12 hours only if it holds a note beyond them. A pedal that holds nothing doesn't lengthen the sound.

### Which notes get a release
- If no note is cut, nothing is suggested. Otherwise releases are planned for a shaft at full speed, so a note that only lasts thanks to drag may get one. If it gets none, the faster shaft may cut it, and it's then listed.
- A note with enough tape may get a release, to leave up to a quarter of a strip for a note that follows too soon on the same key. So with `0 8 C3 E3` and `8 6 C3`, the second C3 loses 4 s.
- A note that's the only one short of tape gets the last release that saves it. To save it, its key may stay up after its tape is home, even for seconds, as ahead of a pedal that's down until the note ends.
- If no release saves such a note, it's released where it wins back the most quarters of a strip. That's as late as it can be, but early enough for its tape to get home while another key is still down, if there's time. So with `0 30 C3` and `0 7 E3`, C3 is up from 6.588 to 6.999 s.

### Chords, and the key to keep holding
- A held chord is both all the keys that are down, and the notes among them that were struck within 50 ms of each other. So a chord that's rolled more slowly isn't told apart from a tune above it. Several keys may be up at once, if there isn't time to take turns.
- The key to keep holding is down and sounds through the whole gap, so one long note gets no release until there is such a key. It can be a note of the tune, unless another key of the same chord is already up. It may be silent only when every key that's down has run out. Another is then released as soon as the pace and the other rules allow, and the silence before that is listed as a cut.

### Releases in a MIDI performance
- Every suggested release and press is on one of my file's ticks, saved or not. It's listed to the nearest millisecond, and `--pace` holds of the listed times. Of several ticks that have the same millisecond, the last is used.
- Ticks are too coarse for a release when no two of them, at least `--pace` apart, fit inside the note while another key can be kept down. Otherwise the key is up for at least a tick, however long that is, and even if it loses more sound than the cut would have.
- No suggestion has a key up as a doubling note ends, if my own note-off would then be taken for the release of an earlier strike that I never released. The release is moved or left out, and any cut is listed.

### Releases around my pedal, when `--pedal` saves my MIDI file as MIDI
- A key is released only while every pedal that could hold it is up or changing, and is back down before I let go of it under a pedal. One key may take the whole of a short pedal change, and leave another of its chord cut.
- A key is released early, ahead of the pedal, if that wins back a quarter of a strip, or enough tape to last until the pedal comes up or the note ends. If its pedal goes down in the same millisecond, the release is written just ahead of that, on the pedal's tick, even if that isn't the millisecond's last. Within a change of pedal, it's between the up and the down.
- If my own note-off follows its pedal within a millisecond, a player that takes events in order keeps that key down. So no note that doubles the key is released until that pedal is up.

### Saving
- The .mid or .midi that asks for MIDI may be in any letter case. `--midi` without `-o` exits 2.
- In my MIDI file, a suggestion releases every chosen note that holds the key, and presses again each that lasts beyond the press. Both events have the note's velocity, and follow my own events at their tick, unless the release goes ahead of a pedal.
- MIDI that's saved from a score has a tempo of 120 beats a minute and 500 ticks a beat. Notes are on channel 1 with velocity 80, and at any one tick releases come before presses.
- An output in the folder of tones, or a link to a name in it, is refused in one line, unless it's a pipe.
- An output file is written whole or not at all. Ctrl-C leaves nothing behind, but a kill or a power cut may leave a hidden file beside it, until it's next written.
- `render` prints its report on standard error. So does `stagger`, if its output goes to the same file or pipe as standard output.
