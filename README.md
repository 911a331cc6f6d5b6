# tapestrip

Plays an invented keyboard that has a short strip of tape under every key. One shaft pulls all the
strips and slows as more are engaged, a strip goes silent when it runs out, and a spring takes time
to bring it back. You supply a performance and some tones. The tool makes the sound, lists the notes
that were cut short, and suggests staggered releases that let long chords go on.

## Try it

    stet build -o tmp/tapestrip
    python3 examples/make_tones.py tmp/tones

    $ tmp/tapestrip cuts examples/hymn.txt tmp/tones
    4 notes cut short:
    key  pressed  runs out  released   lost
    C3     0.000     8.043    12.000  3.957
    G3     0.000     8.043    12.000  3.957
    E4     0.000     8.043    12.000  3.957
    C3    12.100    13.708    19.100  5.392

    $ tmp/tapestrip stagger examples/hymn.txt tmp/tones -o tmp/staggered.txt
    4 releases suggested:
    key  release  press again  keep holding
    C3     7.450        7.707  G3
    G3     7.758        7.991  C3
    E4     8.042        8.275  C3
    C3    14.136       14.428  A3

    No notes cut short.

    $ tmp/tapestrip render tmp/staggered.txt tmp/tones -o tmp/hymn.wav
    No notes cut short.

`stagger` ends with the notes that would still be cut if you followed it. The key to keep holding is
one that sounds, unless every key that's down has run out. `render` writes 48 kHz, 16-bit mono, and
takes about half a second for an hour of ten-note chords on four cores. The exit code is 1 if a file
can't be used or lacks the chosen part, and 2 for a wrong command line.

| Option | Default | Meaning |
|-|-|-|
| `--strip SECONDS` | 8 | The most tape that a key has. A shorter tone makes a shorter strip. |
| `--spring TIMES` | 16 | How many times faster a strip rewinds than it plays. |
| `--drag PERCENT` | 0.2 | With n strips engaged, the shaft's speed is 1 / (1 + drag × (n − 1)). |
| `--track NUMBERS` | all | The tracks of a MIDI file to play, as in `2,3`. They count from 1. |
| `--channel NUMBERS` | all | The channels to play, from 1 to 16. Channel 10, the drums, is never played. |
| `--pedal` | | Let the sustain pedal hold keys down. Without it, pedals are ignored. |
| `--volume PERCENT` | 25 | For `render`: how loud each strip is. If the sound clips, it says what would fit. |
| `--pace SECONDS` | 0.05 | For `stagger`: the least time that it has a key up or down, and between two releases. |
| `--midi` | | For `stagger`: save MIDI whatever the output's name is, as for a pipe. |

## What you supply

**A performance** is a MIDI file (format 0 or 1) or a text score, of up to 12 hours. Each line of a
score has a start and a length in seconds, and then its keys. Middle C is C4.

    0    12    C3 G3 E4   # a chord
    1.5  0.25  F#4

**The tones** are a folder of WAV files that are named for their keys, such as `C4.wav` and
`Bb2.wav`. One is enough: a key without its own gets the nearest, played faster or slower. Samples
can be 16, 24 or 32-bit integers, or 32-bit floats. A tone may be a link, but not one that leads
out of the folder.

## The sustain pedal

With `--pedal`, a key that you release while the pedal is down stays down until the pedal comes up.
It sounds, uses tape and drags as if your finger held it, and its "released" time is the pedal's.
Striking it meanwhile gives its strip no time to rewind. The pedal catches a release only if it went
down at an earlier millisecond, so if it comes up and goes down at one instant, it lets the old
notes go, including any released just then.

In a score, write `pedal` in place of a key. Pedals that overlap are one, but one that starts just
as the pedal comes up is a new one.

    0    0.5   C3 G3
    0.1  11.9  pedal   # holds both keys until 12 s

In a MIDI file the pedal is controller 64, which is down at 64 or more. It holds only the notes of
its own track and channel. If it's never lifted, it comes up when its track ends.

`stagger` plans for these longer notes. A score that it saves, and MIDI that it saves from a score,
have just the notes, at the lengths that were played.

**Your own MIDI file is saved with its pedals,** and a key can't rewind while one holds it. So when
you save it as MIDI, releases are suggested only where their pedal is up or changing, and a chord
that's pedalled throughout is listed as cut. To stagger such a chord, save a score, which you can
then save as a new MIDI file.

**Releases that are listed without saving your song as MIDI need the pedal up.** They're planned as
if your fingers held every key, so lift the pedal for each one, or it will catch the key.

## Back to your sequencer

    tmp/tapestrip stagger song.mid tmp/tones --track 2,3 -o song2.mid

Only the chosen notes are played, and with both `--track` and `--channel` a note has to match both.
`stagger` saves MIDI if the output's name ends in .mid or .midi, and otherwise a score of that part.

From a MIDI performance you get your own file, with a note-off and a note-on added for each
suggestion, in every chosen track and channel that holds the key. Suggestions fall on the file's
ticks, so very coarse ticks can leave a note cut. From a score you get a format 0 file in which a
tick is a millisecond.

## How far it's checked

Proved, for every input:
- **The strips move as src/motion.stet says.** That's a short model, which moves every strip every
  millisecond. So a key that's pressed during rewinding starts from where the spring has brought its
  tape, whatever the other keys did meanwhile. More strips never make the shaft faster or stop it,
  and one strip runs at full speed.
- **Every note that runs out of tape is listed,** once and with the time when it did, and no other
  note is. That holds for all three commands, up to the list that's handed over for printing.
- **No strip is played beyond either end.** What the mixer adds for a strip is exactly a faded,
  linear interpolation of the samples that are on it, with silence after the last. If the tone goes
  on, as with `--strip`, its next sample is loaded along with the last, and is dropped unheard.
- **Suggestions keep every pitch.** Each note starts and ends as you played it, its key is up in
  between just for the listed releases, and no key is down where it wasn't before. With `--pedal`,
  a note ends when the pedal lets it go.
- **Suggestions never release all the notes of a chord together.** If you struck two notes within
  50 ms of each other, suggestions have both up at once only while a third, struck within 50 ms of
  both, is down. Whenever you were holding a key, some key is still held. The key to keep holding is
  another key, and it's down from before the release until the press. These two rules hold of the
  notes that go to be saved, and of those that are replayed to find what's still cut.
- **The pedal only holds keys longer.** Each note that was read is still struck at its time and is
  down for at least as long, and nothing else is struck. In a score, a released key stays down for
  exactly as long as the pedal holds it. For MIDI, which pedal holds a note, and until when, is only
  tested.
- **Suggestions fall on a MIDI file's ticks, and if it's saved with its pedals, release no key that
  a pedal would catch.** The proved part is that the planner keeps to the ticks and the pedal times
  that it's given. Giving it those of your file is only tested.
- **The events to add to your song are all in the chosen tracks and channels.** Putting them among
  the file's bytes is only tested.
- The notes that were read are put in order with no overlap on a key, and the same keys are down.
- Decoding a WAV file, a MIDI file or a score can't crash, and nor can finding cuts, planning
  releases or mixing a stretch of sound, unless memory runs out. The planner always finishes.
- No file is written until the standard library has said that it isn't the performance, and either
  is a pipe or isn't in the folder of tones. That doesn't cover another program that moves files in
  the meantime.

Checked on every save: **tapestrip reads a saved MIDI file back, with the same options, as exactly
the notes that `stagger` described.** So it has the same cuts, and its chosen part keeps the rules
above on pitches and chords. It's proved that `stagger` saves no MIDI without this check. If it ever
failed, the program would stop and write nothing. That it passes is tested on random songs, with
pedals, doubled notes and keys that are struck twice or never released.

Checked as it runs, and tested at the extremes: that a tone's rate and size fit the fixed point, and
that the sound fits a WAV file.

Only tested:
- The rest of the sound: choosing a tone and its pitch, that the sum of the strips doesn't wrap, the
  volume, and writing every stretch in order. It's compared with a floating-point model, and its
  pitch is measured.
- That the planner saves long chords and keeps to `--pace`, and that the key to keep holding still
  has tape, unless no key that's down has. Then one is released as soon as it can be. A planner that
  suggested nothing would pass the proofs. This one is greedy, so it may miss a way to save a chord,
  or a note that needs several releases.
- That a lone long note, under a tune that has tape enough, is saved whenever one allowed release
  would save it at full speed. That's compared with trying every release.
- That with `--pedal`, each release that's added to your song frees its key for a player that takes
  a track's events in order. Without `--pedal`, your pedal may catch it.
- That saving your song keeps every event at its tick and in its order, adds only the suggestions
  with their notes' velocities, and is an exact copy if there are none.
- Reading files and options correctly, which includes finding the chosen notes, the pedals and the
  tempos, the order of the lists, and turning them and the revised score into text.
- That without `--pedal`, a pedal changes no answer.
- That a tone that's a link out of its folder is refused in one line. One kind still gets a longer
  message. If you name the folder by a relative link such as `alias`, and C4.wav is linked to
  /elsewhere/alias/C3.wav while your folder has a C3.wav too, only trying to read it can tell.
- That the checks of the output's path see through links, that a pipe gets just what a file would,
  and that Ctrl-C leaves no unfinished file.
