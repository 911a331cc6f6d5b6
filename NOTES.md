# Notes

## Open questions
- **Should a saved release keep clear of my pedal without `--pedal`?** It doesn't, since rule 12 says that a pedal then changes no answer. So rule 14 holds only with `--pedal`, and only of the pedal in a note's own track and channel. A player that shares one channel's pedal among tracks may still catch a release.

## Rules that must always hold
1. No strip is read beyond either end.
2. A key that's pressed while its strip rewinds starts from wherever the tape has reached.
3. More strips never make the shaft faster, and never stop it. One strip plays in tune.
4. Every note that runs out of tape is listed, and no other note is.
5. Suggestions keep every pitch: each of my notes still starts and ends when I wrote it, and no key is down where I didn't have it down. With `--pedal`, a note ends when the pedal lets it go.
6. Suggestions never release all the notes of a held chord together.
7. My performance and my tones are never overwritten.
8. Read back with the same options, a saved MIDI file is exactly the performance that `stagger` described, with the same notes and the same cuts, even where I strike a key twice or never release it.
9. Saving my MIDI file removes, moves and alters nothing that I wrote, and adds nothing outside the chosen part.
10. In the saved file, the chosen part alone keeps every pitch, and never has all of a held chord released together.
11. The pedal only holds keys longer. It never drops, moves or shortens a note, or sounds a key that I didn't strike.
12. Without `--pedal`, a pedal changes no answer.
13. A lone long note, under a tune that has tape enough, is saved whenever one allowed release would save it at full speed.
14. With `--pedal`, no pedal catches a release that's added to my song, even for a player that takes events in order.

## Other rules
### Settled by the owner
- A strip is as long as its tone, up to `--strip`. A short tone isn't looped or padded, so a note that outlasts it counts as cut short.
- A held chord is both all the keys that are down, and the notes among them that were struck within 50 ms of each other. Neither is ever all up. So a chord that's rolled more slowly isn't told apart from a tune above it.
- One long note gets no suggestion until another key can be kept down through the gap, since releasing it would release everything that's held.
- When every key that's down has run out, and only then, a silent one may be the key to keep holding. Another is released as soon as the pace and the other rules allow. The kept key is still down through the whole gap, and the silence before the release is listed as a cut.
- A strip that has run out doesn't slow the shaft. It waits silently at its end until its key is released.
- A suggestion may cost another note its end. Releasing keys speeds up the shaft, which can cut a note that only lasted thanks to drag, if that note gets no release of its own. It's then listed.
- A chord is staggered for the sake of a lone note that follows it only as far as leaving it a quarter of a strip. So with `0 8 C3 E3` and `8 6 C3`, the second C3 loses 4 s.
- Tones aren't filtered when they're moved up. Interpolation is linear, so a 10 kHz partial that's moved up two octaves is heard at 8 kHz.
- A performance lasts at most 12 hours, and a tone's sample rate is from 1,000 to 1,000,000 Hz.
- A release that would bring back a strike that I never released is moved or left out. If a doubling note ended while its key was lifted, my own note-off would be taken for the release of that earlier strike. So no suggestion has the key up as such a note ends, and any cut is listed.
- Ticks are too coarse for a release when no two of them, at least `--pace` apart, fit inside the note while another key can be kept down. Otherwise the key is up for at least a tick, however long that is, and even if it loses more sound than the cut would have.
- A chord that I pedal is staggered in my saved MIDI file only where its pedal is up. My pedals are copied, so when `stagger --pedal` saves my MIDI file as MIDI, it suggests no release that the pedal would catch, and lists the cuts that remain. A chord that's pedalled throughout stays cut. With no output, or a score as the output, it plans freely, so its suggestions can differ.
- One key may take the whole of a short pedal change, and leave another of its chord cut.
- A bad `pedal` line is refused even without `--pedal`. It's ignored only once its start and length have been checked.

### The keyboard and its files
- Keys move on whole milliseconds. A strip has run out when it has less than a millisecond of tape left.
- A key that's struck while it's down is released and pressed at that instant, with no time to rewind, and stays down until the later of the two notes ends. Two that start together are one note.
- The shaft changes speed at once, a spring pulls at a steady speed, and rewinding is silent.
- A strip fades in over 4 ms, and out over the 4 ms before it's released or runs out. So a note of 1 ms is silent.
- A strip has the samples that come before its end. After the last of them there's silence, even if the tone goes on.
- Of two tones that are equally near a key, the higher is used. Tones are mixed to one 16-bit channel.
- In the folder of tones, hidden files and those that don't end in .wav are passed over. A WAV file that isn't named for a key, a second one for a key, or a link that leads out of the folder is refused in one line, even if the link comes back in. So is an output in that folder, or a link to a name in it, unless it's a pipe.
- `render` prints its report on standard error. So does `stagger`, if its output goes to the same file or pipe as standard output.
- An output file is written whole or not at all. Ctrl-C leaves nothing behind, but a kill or a power cut may leave a hidden file beside it, until it's next written.
- MIDI velocities, controllers other than the sustain pedal and the drum channel are ignored, and the chosen channels share one keyboard. A note lasts at least 1 ms, and one that isn't released in its own track ends at that track's next strike of its key, or with the track.
- The key to keep holding has to sound through the whole gap, unless every key that's down has run out. It can be a note of the tune, unless another key of the same chord is already up. Several keys may be up at once, if there isn't time to take turns.
- If no note is cut, nothing is suggested. Otherwise releases are planned for a shaft at full speed, so a note that only lasts thanks to drag may get one.
- A note that's the only one short of tape gets the last release that saves it. If none does, it gets the last of those that win back the most quarters of a strip.
- To save such a note, its key may stay up after its tape is home, even for seconds, as ahead of a pedal that's down until the note ends.
- A note with enough tape may get a release, to leave some for a note that follows too soon on the same key.

### Choosing a part, and saving MIDI
- `--track` and `--channel` each take numbers with commas between them, and a note has to match both. Other notes make no sound or drag, belong to no chord, and don't count toward the 12 hours. Tempos come from every track.
- Only a file's tracks are counted, and not its other chunks. A number may be listed twice. If an option is given twice, the last counts.
- A malformed list, 0, channel 10, a channel above 16, or `--midi` without `-o` exits 2. A track that the file lacks, a choice without notes, or a choice with a text score exits 1 and writes nothing. With no choice, a file without notes is just silent.
- `stagger` saves MIDI with `--midi`, or if the output's name ends in .mid or .midi in any letter case. Otherwise it saves a score of the chosen part.
- For a MIDI performance, every suggested release and press is on one of its ticks, saved or not. It's listed to the nearest millisecond, and `--pace` holds of the listed times. Of several ticks that have the same millisecond, the last is used, unless the release goes ahead of a pedal.
- A suggestion releases every chosen note that holds the key, in its own track and channel, and presses again each that lasts beyond the press. Both events have the note's velocity, and follow my own events at their tick, unless the release goes ahead of a pedal. With no suggestions, the file is an exact copy.
- A text score is saved as format 0, with a tempo of 120 beats a minute and 500 ticks a beat. Notes are on channel 1 with velocity 80, and at any one tick releases come before presses.

### The sustain pedal, with `--pedal`
- Another value of 64 or more while a MIDI pedal is down changes nothing.
- In a score, `pedal` is in lower case, and may share a line with keys.
- If a note's pedal goes down in the same millisecond as its added release, the release is written just ahead of that, on the pedal's tick. Within a change of pedal, it's between the up and the down.
- If my own note-off follows its pedal within a millisecond, a player that takes events in order keeps that key down. So when my file is saved as MIDI, no note that doubles the key is released until that pedal is up.
- A MIDI pedal counts toward the 12 hours only if it holds a note beyond them. A pedal that holds nothing doesn't lengthen the sound.
- When my MIDI file is saved as MIDI, a key is released only while every pedal that could hold it is up or changing, and is back down before I let go of it under a pedal. It's released early, ahead of the pedal, if that wins back a quarter of a strip, or enough tape to last until the pedal comes up or the note ends.
