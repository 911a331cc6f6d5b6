# tapestrip

tapestrip plays an invented keyboard that has a short strip of tape under every key. One shaft pulls
all the strips and slows as more are engaged, a strip goes silent when it runs out, and a spring
takes time to bring it back.

You supply a performance and some tones. The tool makes the sound, lists the notes that were cut
short, and suggests staggered releases that let long chords go on.

## Try it

You need Stet and Python 3. From the top of this project, build the program and make some tones:

    $ stet build -o tmp/tapestrip
    $ python3 examples/make_tones.py tmp/tones

The example hymn holds its chords for longer than a strip's eight seconds. `cuts` lists the notes
that run out of tape, with their times in seconds:

    $ tmp/tapestrip cuts examples/hymn.txt tmp/tones
    4 notes cut short:
    key  pressed  runs out  released   lost
    C3     0.000     8.043    12.000  3.957
    G3     0.000     8.043    12.000  3.957
    E4     0.000     8.043    12.000  3.957
    C3    12.100    13.708    19.100  5.392

`stagger` suggests when to release a key and press it again, so that its tape can rewind while you
hold another. It then lists the notes that would still be cut. With `-o`, it also saves the
performance with those releases in it:

    $ tmp/tapestrip stagger examples/hymn.txt tmp/tones -o tmp/staggered.txt
    4 releases suggested:
    key  release  press again  keep holding
    C3     7.450        7.707  G3
    G3     7.758        7.991  C3
    E4     8.042        8.275  C3
    C3    14.136       14.428  A3

    No notes cut short.

`render` makes the sound, as a 48 kHz, 16-bit mono WAV file:

    $ tmp/tapestrip render tmp/staggered.txt tmp/tones -o tmp/hymn.wav
    No notes cut short.

An hour of ten-note chords takes about half a second to render on four cores. The exit code is 1 if
a file can't be used or lacks the chosen part, and 2 for a wrong command line.

## Options

| Option | Default | Meaning |
|-|-|-|
| `--strip SECONDS` | 8 | The most tape that a key has. A shorter tone makes a shorter strip. |
| `--spring TIMES` | 16 | How many times faster a strip rewinds than it plays. |
| `--drag PERCENT` | 0.2 | With n strips engaged, the shaft's speed is 1 / (1 + drag × (n − 1)). |
| `--track NUMBERS` | all | The tracks of a MIDI file to play, as in `2,3`. They count from 1. |
| `--channel NUMBERS` | all | The channels to play, from 1 to 16. Channel 10, the drums, is never played. |
| `--pedal` | | Let the sustain pedal hold keys down. Without it, pedals are ignored. |
| `--volume PERCENT` | 25 | For `render`: how loud each strip is. If the sound clips, it says what would fit. |
| `--pace SECONDS` | 0.05 | For `stagger`: the least time that it has a key up or down, and between two releases. |
| `--midi` | | For `stagger`: save MIDI whatever the output's name is, as for a pipe. |

## What you supply

**A performance** is a MIDI file (format 0 or 1) or a text score, of up to 12 hours. Each line of a
score has a start and a length in seconds, and then its keys. Middle C is C4.

    0    12    C3 G3 E4   # a chord
    1.5  0.25  F#4

**The tones** are a folder of WAV files that are named for their keys, such as `C4.wav` and
`Bb2.wav`. One is enough: a key without its own gets the nearest, played faster or slower. Samples
can be 16, 24 or 32-bit integers, or 32-bit floats. A tone may be a link, but not one that leads
out of the folder.

## The sustain pedal

With `--pedal`, a key that you release while the pedal is down stays down until the pedal comes up.
It sounds, uses tape and drags as if your finger held it, and its "released" time is the pedal's.
Striking it meanwhile gives its strip no time to rewind. The pedal catches a release only if it went
down at an earlier millisecond, so if it comes up and goes down at one instant, it lets the old
notes go, including any released just then.

In a score, write `pedal` in place of a key. Pedals that overlap are one, but one that starts just
as the pedal comes up is a new one.

    0    0.5   C3 G3
    0.1  11.9  pedal   # holds both keys until 12 s

In a MIDI file the pedal is controller 64, which is down at 64 or more. It holds only the notes of
its own track and channel. If it's never lifted, it comes up when its track ends.

`stagger` plans for these longer notes. A score that it saves, and MIDI that it saves from a score,
have just the notes, at the lengths that were played.

**Your own MIDI file is saved with its pedals,** and a key can't rewind while one holds it. So when
you save it as MIDI, releases are suggested only where their pedal is up or changing, and a chord
that's pedalled throughout is listed as cut. To stagger such a chord, save a score, which you can
then save as a new MIDI file.

**Releases that are listed without saving your song as MIDI need the pedal up.** They're planned as
if your fingers held every key, so lift the pedal for each one, or it will catch the key.

## Back to your sequencer

To stagger tracks 2 and 3 of your own MIDI file, and save the result as MIDI, run:

    tmp/tapestrip stagger song.mid tmp/tones --track 2,3 -o song2.mid

Only the chosen notes are played, and with both `--track` and `--channel` a note has to match both.
`stagger` saves MIDI if the output's name ends in .mid or .midi, and otherwise a score of that part.

From a MIDI performance you get your own file, with a note-off and a note-on added for each
suggestion, in every chosen track and channel that holds the key. With no suggestions, it's an exact
copy. Suggestions fall on the file's ticks, so very coarse ticks can leave a note cut. From a score
you get a format 0 file in which a tick is a millisecond.

## What's proved, and what's only tested

The proofs about the music start from the notes, pedals and ticks that were read, and end with
what's handed over to be printed or saved.

### Proved for every input
- **The strips move as the short model in src/motion.stet says.** A key that's pressed while it
  rewinds starts from where its tape has reached. More strips never speed up the shaft or stop it.
- **No strip is played beyond either end.** Its sound is a faded interpolation of its own samples.
- **Every note that runs out of tape is listed,** once and with the right time, and no other is.
- **Suggestions keep every pitch.** Each note starts and ends as it was played, and its key is up in
  between just for the listed releases.
- **Suggestions never release all the notes of a chord together,** whether that's all the keys that
  are down or those struck within 50 ms. The key to keep holding is down for the whole gap.
- **Suggestions fall on the ticks, and avoid the pedals, that the planner is given.** The events to
  add to your song are all in the chosen tracks and channels.
- **The pedal only holds keys longer.** In a score, a released key stays down for exactly as long as
  the pedal holds it.
- **Decoding a file, finding cuts, planning and mixing a stretch of sound can't crash** unless
  memory runs out. The planner always finishes.
- **Nothing is written until its path has been checked** against your performance and your tones.

### Checked each time it runs
- A MIDI file is saved only if it reads back as exactly the notes that `stagger` described.
- A tone has to fit the fixed-point arithmetic, and the sound has to fit a WAV file.

### Only tested
- **That the suggestions help** is only tested, since a planner that suggested nothing would pass
  the proofs. The tests check that it saves long chords and lone long notes, keeps to `--pace`, and
  has you hold a key that still sounds, if any does. It's greedy, so it may miss a way to save a
  chord, or a note that needs several releases.
- **Reading and printing** are tested. That covers the options, the lists, scores, the tones and
  links to them, and a MIDI file's chosen notes, tempos and pedals, with what each pedal holds.
- **Saving your song** is tested on random songs. They read back correctly, keep their own events,
  and gain only the suggestions. With `--pedal`, no added release is caught by the pedal of its
  track and channel. Without it, a pedal changes no answer, so it may catch one.
- **The rest of the sound** is compared with a floating-point model. That covers the choice of tone,
  its pitch, the sum of the strips and the volume.
- **The output file** is tested with links, pipes and Ctrl-C. The check of its path doesn't cover
  another program that moves files in the meantime.
