# Reviews

## 2027-01-08: after `--pedal`, at 1039611

One bug was found. The examples use the tones from examples/make_tones.py and the default options.

### What was tried
- 30,000 random MIDI files, with pedals, tempo changes, coarse and fine ticks, chosen tracks, and
  keys that are doubled or never released. An independent reader agreed with the notes that were
  read and saved. Every original event was kept, `--pace` held, the key to keep holding had tape,
  and the saved file had the cuts that were listed.
- 5,000 more without `--pedal` got the same reports and files as from the build before the pedal.
- On 12,000 short pedalled songs, no suggestions lost more sound than they won.
- Chords and drones under many patterns of pedal, some of them compared with plans made by hand.
- Nearly 12 hours of busy pedalled piano staggers in 2 s, or in 41 s if the pedal is never lifted.
- Odd `pedal` lines, a MIDI file cut short at every byte, each WAV encoding, piping the program into
  itself, outputs through links, and a full disk.

### Bug: a note isn't released ahead of the pedal if the tune moves just as the pedal goes down
That's usual in a quantized song, where both fall on the beat.

**Input.** C3 is held from 0 to 12 s, under E4 from 0 to 6 s and G4 from 6 to 12 s. The pedal is down
from 6 to 12 s.

    python3 -c 'import sys; sys.stdout.buffer.write(bytes.fromhex(
      "4d546864 00000006 0001 0001 01f4 4d54726b 00000026 00903046 00904046 ae70804000"
      "00b0407f 00904346 ae70803000 00804300 00b04000 00ff2f00"))' > tmp/song.mid
    tmp/main stagger tmp/song.mid tmp/tones --pedal -o tmp/song2.mid

**The right answer** is a release of C3 before 6 s, holding E4, and no cut. NOTES.md says that a key
is "released early, ahead of the pedal, if that wins back a quarter of a strip, or enough tape to
last until the pedal comes up or the note ends". Here it wins both: with C3 up from 5.5 to 5.9 s,
put in by hand, no note is cut. The program itself saves the note if the pedal goes down at 5.999 or
6.001 s.

**The program** suggests nothing, and C3 loses 4 s:

    No releases to suggest.

    1 note cut short:
    key  pressed  runs out  released   lost
    C3     0.000     8.016    12.000  3.984

The same happens under a tune of twelve one-second notes, and if the pedal goes down in a short rest
(E4 until 5.95 s, and G4 from 6.05 s). It can also make a release late. Hold C2 for 24 s, under a
1.9 s chord every 2 s that's pedalled for its first second. C2 runs out at 8.045 s and is released
at 9 s, although from 7 to 7.9 s the pedal was up and a chord was sounding.

### For the owner to decide
1. **A sequencer's pedal may catch a saved release.** Hold C3 and G3 for 12 s, with the pedal down
   from 5 s. The saved file has G3's note-off at the same tick as the pedal, just after it. By the
   ticket's rule that isn't caught, but a player that takes events in order has its pedal down
   already, so G3 wouldn't rewind there. That instant is the planner's first choice for a release
   ahead of the pedal. No real sequencer was here to try.
2. **A chord that's pedalled throughout stays cut in your saved MIDI file,** as the first open
   question in NOTES.md says. Take the ticket's own chord, as MIDI. With `-o song2.mid`, both notes
   lose 4 s. With no `-o`, `stagger` lists two releases and "No notes cut short", and doesn't say
   that they work only if you leave the pedal up. Saving a score and then MIDI does save the chord,
   but keeps none of your tracks, velocities or tempos.
3. **The first key can take the whole of a pedal change.** Hold C3 and G3 for 12 s, with the pedal
   down from 0.2 s and up only from 6 to 6.2 s. C3 is released from 6 to 6.235 s, and G3 gets no
   release and loses 4 s. With C3 back at 6.199 s and G3 released at 6.2 s, only 0.6 s is lost.
   README.md does say that the planner is greedy.

## 2027-01-08: a second look, at c85e27e

One bug was found. This review looked at the sound, and at planning without the pedal. The examples
use the same tones, and the default options unless they say otherwise. The code hasn't changed
since the review above, so its bug is still open.

### What was tried
- 1,500 random renders with pedals, heavy drag, slow springs and tones at five rates. Every sample
  was within 3 in 32,767 of an independent model, and the warnings of clipping were right.
- 60,000 MIDI files with their events crowded into about 100 ms, strips of 4 to 25 ms, tempos of 0
  and stray releases. Each was saved, and had the cuts that were listed.
- Over 60,000 drones, tunes and chords, as scores and with fine or coarse ticks, searched for cuts
  that a release could have saved. Held chords of 2 to 8 notes were never cut on 6 to 8 s strips.
- Two renders to one file at once, inputs emptied during a render, a hang-up under `nohup`, a kill,
  hard links to inputs, a linked folder of tones, and odd numbers and names.
- All 128 keys held for 12 hours. It staggers in 42 s, or 100 s as MIDI, and renders in 62 s.

### Bug: in a MIDI file, one very short note can leave a long note with no release at all
**Input.** At 96 ticks a beat, so that a tick is 5.2 ms, C3 is held from 0 to 12 s and E4 from 0 to
7 s. G4 is struck at 7.5 s for 11 ticks, which is 57 ms.

    python3 -c 'import sys; sys.stdout.buffer.write(bytes.fromhex(
      "4d546864 00000006 0001 0001 0060 4d54726b 0000001e 00903046 00904046 8a40804000"
      "60904346 0b804300 8655803000 00ff2f00"))' > tmp/song.mid
    tmp/main stagger tmp/song.mid tmp/tones -o tmp/song2.mid

**The right answer** has a release of C3. NOTES.md settles that ticks are too coarse for one only
"when no two of them, at least `--pace` apart, fit inside the note while another key sounds", and
here over 1,300 fit while E4 sounds. If G4 is 9 ticks long, or isn't there, the program releases C3
from 6.760 to 6.995 s, and nothing is cut. The same notes as a score get a release too.

**The program** suggests nothing, and C3 loses 4 s:

    No releases to suggest.

    1 note cut short:
    key  pressed  runs out  released   lost
    C3     0.000     8.014    12.000  3.986

The range of lengths is narrow. It happened with a G4 of 62 or 83 ms at 24 ticks a beat, 52 or 62 ms
at 48, and 52 to 57 ms at 96, 120 and 192, but not at 480. A staccato run does it too: end E4 at
6 s, and then play a 57 ms note every 125 ms. As MIDI, C3 gets no release and loses 4 s. As a score,
it isn't cut.

### For the owner to decide
README.md says that the planner may miss a way to save a note. These are the worst misses that were
seen. Each cut was listed truthfully.

1. **A phrase that ends with a short note costs the drone under it.** With `0 14 C3` and `0 7 E4`,
   a release under E4 saves C3. Add `7.8 0.1 G4`, and the only release is under G4, so C3 loses
   4.3 s. Of 1,999 random tunes that stopped partway through a 12 s drone, 234 left it cut.
2. **At a slow pace, a held chord can stop for good.** With `0 30 C3 C8` and `--pace 0.6`, the
   suggestions end at 14.3 s, and each note loses over 14 s. With the slower `--pace 0.75`, nothing
   is cut. It was seen where the pace was about half of the shortest strip, or more.
3. **Once every held key has run out, none gets a release.** Repeat C3 and G3 every 0.125 s for 9 s
   with no gaps, and then hold them for 12 s. The repeats are too short for a release at the default
   pace, and the whole held chord is silent. That follows NOTES.md, since the key to keep holding
   has to sound. If a silent key could be the one, most of that chord would be heard.
