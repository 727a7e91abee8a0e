# Oud tuner
This is a pitch-tracking library for a tuner's C firmware. It's for an oud student whose ordinary tuner calls the half-flats of a maqam out of tune. The firmware gives it blocks of audio, a tonic and her own table of scale degrees. It says which degree is nearest, how sharp or flat she is, and how sure it is. It also says whether a note's two strings are in tune with each other, and it has a slow needle for a vibrato.

It reads notes from A1 to C6 (55 to 1,047 Hz), from 16-bit mono audio at 8 to 192 kHz. A note is read from 120 ms after its pluck. The library needs a 64-bit processor, just under 32 KB of state and about 32 KB of stack, and it uses no heap.

This page says how to call it, and then what's proved and what's only tested. After that come its [limits](#limits), its [measured rates](#measured-rates) and [a map of the code](#a-map-of-the-code). NOTES.md has the rules that must always hold.

## Build it and call it
The firmware makes one tuner, has it listen to each block of audio, and asks for a reading whenever it likes. This is hosts/c/example.c:
```c
// Plays the tuner a tone of 162 Hz, and asks where that lies in Rast on C3.
#include <math.h>
#include <stdio.h>

#include "oud.h"

enum { rate = 48000, block_size = 480 };

static oud_Tuner tuner;
static const double tonic_hz = 130.81;
static const double rast[] = {0, 200, 350, 500, 700, 900, 1050};  // Cents above the tonic.

int main(void) {
  oud_TunerOrProblem made = oud_Tuner_new(rate);
  if (made.kind == oud_TunerOrProblem_failed) return 1;
  tuner = made.ok;

  // On the device, these blocks would come from the microphone.
  for (int at = 0; at < rate / 2; at += block_size) {
    int16_t block[block_size];
    for (int n = 0; n < block_size; n++) block[n] = 8000 * sin(2 * M_PI * 162 * (at + n) / rate);
    oud_Tuner_listen(&tuner, (oud_I16Slice){block, block_size});
  }

  oud_ReadingOrNoneOrProblem answer = oud_Tuner_read(&tuner, tonic_hz, (oud_F64Slice){rast, 7});
  if (answer.kind == oud_ReadingOrNoneOrProblem_failed) return 1;  // The tonic or the table is bad.
  if (answer.ok.is_some) {
    oud_Reading note = answer.ok.value;
    printf("degree %d, octave %d, %+.0f cents\n", (int)note.degree + 1, (int)note.octave,
           note.cents);
  } else {
    puts("no note");
  }
}
```
These commands build the library and run the example, from the project's top:
```sh
stet build --lib c oud.stet --freestanding -o dist/c
cc -O2 -iquote dist/c hosts/c/example.c dist/c/oud_rt.c dist/c/liboud.a -lm -o dist/example
dist/example
```
It prints that the tone is Rast's third, and is sharp:
```text
degree 3, octave 0, +20 cents
```
Silence, clicks and the room's noise get no reading. Blocks may be of any size. The tuner doesn't keep the tonic or the table, so she can edit them at any time. Don't call anything else until `new` has made the tuner, since `listen` never returns on one that's all zeros. Nor call anything else while `listen` is running on the same tuner, as from an interrupt. The header, dist/c/oud.h, describes each field. To ship, write `release` in place of `build`.

### Try it on a student
hosts/c/tuner.c is a small stand-in for the firmware. It makes every call, and draws the needle as text:
```sh
cc -O2 -iquote dist/c hosts/c/tuner.c hosts/c/synth.c dist/c/oud_rt.c dist/c/liboud.a -lm -o dist/tuner
dist/tuner
```
That listens to a synthesized student, who plays Rast's third as a piano would, and then corrects it:
```text
  1.4 s  degree 3  octave +0  ..........|.........#  +50 cents  sharp     164.8 Hz  100% sure
  1.6 s  degree 3  octave +0  ..........#..........   +0 cents  in tune   160.1 Hz  100% sure
```
To hear raw audio of your own, give it the sample rate, the tonic and the degrees. This is Bayati on D3:
```sh
dist/tuner 48000 146.83 0 150 300 500 700 800 1000 < take.raw
```

### Tune a pair
A pair that howls can still read as in tune, since its one reading lies between its two strings. So the firmware can ask about the pair too, at any time:
```c
oud_PairOrProblem pair = oud_Tuner_read_pair(&tuner, tonic_hz, (oud_F64Slice){rast, 7});
if (pair.kind == oud_PairOrProblem_failed) return;  // It's the same problem as the reading's.
switch (pair.ok.kind) {
  case oud_Pair_apart: show_strings(pair.ok.apart.lower.cents, pair.ok.apart.upper.cents); break;
  case oud_Pair_together: show_together(); break;
  case oud_Pair_cannot_tell:
  case oud_Pair_no_note: hide_strings(); break;
}
```
The `show_` and `hide_` functions are the firmware's own. The student goes on to a pair on D3, retunes it, and plucks it again:
```text
  4.0 s  degree 2  octave +0  .......#..|..#.......  -15 and +15 cents  apart  145.6 and 148.1 Hz
  5.0 s  degree 2  octave +0  ..........#..........   +0 cents  in tune   146.8 Hz  100% sure
  5.6 s  degree 2  octave +0  ..........#..........   +0 cents  in tune   146.8 Hz  100% sure  together
```
1. Damp the other strings, pluck both of the pair evenly, and let them ring for a second.
2. If they're apart, each has its own mark. The tuner can't know which peg is which, so turn one a little and see which mark moves.
3. Bring each mark to the middle. You needn't pluck again while they ring, but give it 0.8 s after each turn.
4. You're done when it says both "in tune" and "together". Until it says "together", as at 5.0 s above, it can't tell.

### Hold a vibrato
A vibrato swings the needle, so its middle is hard to see. The student ends with one that's centered on Rast's third:
```text
  6.8 s  degree 3  octave +0  ..........|#.........   +7 cents  sharp     160.8 Hz  100% sure
  7.2 s  degree 3  octave +0  ........#.|..........  -10 cents  flat      159.2 Hz  100% sure
```
The slow needle shows the middle instead. The firmware turns it on with `oud_Tuner_set_slow_needle(&tuner, true)`. To see it, write `--slow` before any other argument, as in `dist/tuner --slow`:
```text
  6.8 s  degree 3  octave +0  ..........#..........   +1 cents  in tune   160.2 Hz  100% sure
  7.2 s  degree 3  octave +0  ..........#..........   +0 cents  in tune   160.1 Hz  100% sure
```
It's the mean, in cents, of the last half second's readings, and it carries on through a tremolo. It's off at power-on, and may be flipped at any time. Turn it off to tune a peg, since a small correction takes half a second to show. Where this page doesn't name a needle, it means the ordinary one.

## What's proved
These are about what the tuner does with a pitch once it has heard one. That it hears the right pitch, or the right two strings, is only tested. So are passing each 10 ms's pitch on to the slow needle and to `read`, and the logarithm that turns a pitch into cents.

- With either needle, a reading gives the distance from that needle's pitch to the degree that it names, positive when sharp, and no degree of the table is nearer in any octave. Both hold to a fiftieth of a cent. Of two degrees that are as near, once they and the pitch are rounded to a hundredth of a cent, it names the earlier.
- A sample rate, a tonic or a table is refused exactly when it's out of range. The refusal names the first thing that's wrong: the tonic, then an empty table, then the first bad degree, by its index. Otherwise, whenever a pitch was heard, there's a reading.
- `read_pair` refuses just what `read` does, in the same way. Otherwise it says "no note" exactly when there's no reading, and neither the tonic nor the table sways whether a pair is together or apart, or the strings' frequencies. It can't change the tuner.
- When a pair is apart, the lower string has the lower frequency. Each one's cents are its distance from the degree and octave that the reading names, to a fiftieth of a cent, and sharp is never shown as flat. That a pair is never wrongly called together or apart is only tested.
- The slow needle is off in a new tuner, and its switch only chooses which needle's pitch is read. Flipping it after some audio leaves the whole tuner as flipping it before would have. It changes neither whether there's a reading, nor its confidence, nor how a pair stands.
- The slow needle stays between the lowest and the highest of the ordinary needle's readings in the last half second. That it shows their mean, and so the middle of a vibrato, is only tested.
- When the ordinary needle jumps by a whole tone or more, the slow needle jumps to the same pitch at that moment. That it then stays clear of the earlier note is only tested, and so is its starting afresh at a smaller step or a slide.
- Block sizes make no difference. However the audio is cut up, `listen` leaves the whole tuner as it would be had each sample come alone.
- The confidence is from 0 to 1. It's worked out from two shares of the sound: what doesn't repeat with the note, and the room's. It's at least 0.96 if both are under a hundredth, and 0 once either reaches a third. Measuring those shares and passing them in is only tested, and so is its being the note's share of the sound over several strings.
- Whatever came before, no pitch is heard while the sound's level is measured at 74 dB or more under full scale. Filtering the audio and measuring its level are only tested.
- No audio can make `listen` crash, loop forever or allocate. The same goes for `read` and `read_pair` with any tonic and table, but for one check at run time: that the logarithm's answer is within ten octaves. That's tested at the extremes. The proof assumes that there's enough stack. The library's own use is about 32 KB, and its header asks for 100 KB to be safe.

## What's only tested
Everything about hearing is tested on synthesized sound, and none of it on a real oud. That covers accuracy, holding the octave, following a leap within 120 ms, slides and vibrato, a vibrato's middle, tremolo, pairs of strings and how they stand, notes and their confidence over strings that still ring, notes after a knock, a soft damping or an echo, hearing as well after long playing as after a rest, ignoring a microphone's offset, and giving no reading for clicks, knocks, whistles, noise, hum or a fan.

Scenes that were written by hand are in tests/. Besides those, hosts/c/trials.c plays 22,400 random takes to the built library, in all but the last three settings of [the table of misreadings](#how-often-it-misreads), and all of [the one for dying sounds](#how-often-a-dying-sound-misleads-it). Each kind of take has its own allowance for each way of misreading it, so one can't turn into another unnoticed. None may show a deep note that wasn't played, but for one that's plucked just as a slide ends, and two with a knock, over a ringing string or in a strong echo.

It plays 4,000 more with the slow needle. tests/slow.tests compares that with a plain mean of the ordinary readings, on vibratos, tremolos, pairs and lone slides.

hosts/c/practice.c plays 832 random sessions of about 40 s, beside a fan, in hum, in hiss and in a quiet room. They check that plain notes are read after, or between, sounds that are missed or misread, and that the room then gets no reading. None of those notes may be lost, but for three in a hundred beside a fan, and one more in a hundred between chords.

hosts/c/pairs.c plays 3,240 random single strings and pairs, in six rooms, and checks every answer about how they stand. Its allowances come to 23 takes that can't be told, 2 with a string that's off, and 1 that's wrongly together.

To check a change, run `stet prove --thorough`, and then `stet test --thorough --scripts`.

## Limits
The tuner is meant to be right within these limits. [The next section](#measured-rates) says how often it isn't.

### Notes over strings that still ring
From 120 ms after its pluck, the newest note reads as itself, in its own octave. That's so over one ringing string, whatever was played in between, if the note is plucked no more than 12 dB more softly than the string was. It's so over several if the note is at least 6 dB louder than all of them together. Where they're louder than that and the note can't be made out, there's no reading. This is for notes that are plucked one after another, and not for chords.

It holds for a string or a pair whose odd harmonics start with at least a twentieth of its power. A thinner note may read an octave high over ringing strings. Harmonics above 2 kHz aren't heard, and don't count.

A note that's plucked again blanks the reading for about 50 ms, so at up to ten plucks a second at least half of the reads give the note. Over ringing strings, the reading that comes back may be the last stroke's, until the new one has been measured at about 100 ms.

### Slides over strings that still ring
From 200 ms after her finger stops, the reading is the pitch where it stopped, in its own octave. Until then it may trail or be blank, and any reading lies between the slide's two ends. That's so for single strings and pairs, over any number of ringing strings, even if the slide starts on, passes or lands on one of their overtones, or passes one's own pitch. Its limits are these:
- The note was being read when the slide began.
- It slides by no more than a fourth, up or down, in 0.1 s or more.
- It's then at least 6 dB louder than all the ringing strings together.
- The limits on thin notes, and on a note within about 30 cents of a ringing string, stand.

After a softer, longer or quicker slide, the reading may be blank, or go back to a string that's ringing. It's not left on a pitch that her finger has gone from. A vibrato of up to 40 cents either way, at up to 7 Hz, gets a reading four times in five or more.

### Sounds that die away
A sound that has gone doesn't decide which note is shown, or its octave. That goes for these, where each time is that in which the sound falls by e:
- A knock of the body that comes with the pluck, of up to 30 ms, and up to twice the amplitude of the note's strongest harmonic.
- The last note, if it's damped within 50 ms.
- An echo that's at least 10 dB under the oud. It may be one reflection that's 10 to 150 ms late, or a reverberation of up to 0.6 s.

The note is read from 120 ms after its pluck, unless the dying sound still hides it then. If so, **it may take until 250 ms**, with either needle. Until then the reading may be blank, the last note, or a note that she didn't play.

### How a pair stands
The tuner tells how a pair stands for a note from E2 to C5 that's being read, 30 dB or more over the room, whose strings are plucked within 10 ms of each other, with neither over 6 dB softer:

| The strings differ by | The answer | From the pluck |
|-|-|-|
| Up to 3 cents, or there's only one | Together | 0.8 s |
| 3 to 6 cents | Either | 0.8 s |
| 6 to 20 cents | Apart | 0.8 s |
| 20 to 60 cents | Apart | 0.4 s |

- Each string is right to 2 cents, though a stiff one may be as sharp as it reads alone. The answer holds where the beat is quietest, so long as there's a reading.
- Over ringing strings, the note has to be 12 dB louder than all of them. It needn't tell if one lies on the note's overtone, or the note on one's overtone, to within a semitone.
- After a peg is turned, or a slide, it tells again from 0.8 s after the stop, and may trail until then.
- Each pluck starts afresh, and from 120 ms nothing of an earlier one is shown. In a tremolo it may never tell.

At other times it says "can't tell" rather than guess. One string isn't called apart, though it's stiff, slides, has a vibrato or starts sharp. Strings from 6 to 100 cents apart aren't called together, unless one is over 12 dB softer. An older string isn't taken for the note's partner, unless it's within a semitone.

### The slow needle
A mean of two notes would be a pitch that she never played, so the slow needle starts afresh when she leaves one:

| What she does | When the slow needle shows it |
|-|-|
| Plucks a note that's a quarter tone or more from the one that was sounding, whatever came before, or leaps an octave | 120 ms after the pluck |
| Slides over ringing strings | 200 ms after her finger stops |
| Makes a smaller correction, or slides on a lone string | It may take half a second more |

A vibrato may leave it unclear whether she has changed note. So after one, a pluck is another note once it reads over 45 cents from the vibrato's middle, and 10 cents past its swings. Its limits are these:
- A nearer pluck is taken for the same note, and takes half a second to show. So may one that follows a vibrato of under 0.2 s.
- If the new note has a vibrato too, it may not read that far away until about 0.3 s after its pluck.
- Strokes that come four or more a second are too short to show a vibrato. So under one of about 25 cents or more, two that are a quarter tone apart may each be shown as itself.

Give a vibrato 0.6 s to settle. Half a second isn't a whole number of its swings, so at 4 to 7 Hz the needle may still sway by an eighth of its depth, and by more at a slower one.

## Measured rates
slow/survey.sh measures the rates of misreading, and slow/pairs.sh those for pairs. All but one of their takes are ones that the tuner wasn't mended against. Each table is followed by the sounds that are known to go wrong.

### How long it takes
On a desktop's core, with both questions asked every 10 ms, a second of audio takes about 3 ms, or 5 ms on ringing pairs that are plucked four to ten times a second, and 7 ms under a vibrato over such pairs. No 10 ms block of those took over 0.25 ms. slow/timing.sh measures these.

### How often it misreads
Many takes have several notes, and one wrong or missing reading makes a take count as misread.

| Setting | Takes | Misread | An octave high | A deep note |
|-|-:|-:|-:|-:|
| Ordinary notes, leaps, runs, phrases and clicks | 21,000 | 16 | 7 | 0 |
| Thin notes, pairs and soft notes over ringing strings | 13,500 | 89 | 65 | 0 |
| Tremolos over ringing strings | 6,000 | 37 | 19 | 0 |
| Slides over ringing strings | 8,000 | 11 | 0 | 0 |
| The same on stiff strings, with an echo or beside a fan | 3,000 | 2 | 0 | 0 |
| Softer slides, from 6 dB over the strings to 9 dB under | 1,000 | 14 | 2 | 2 |
| Longer or quicker slides | 2,000 | 6 | 2 | 0 |
| Vibratos over ringing strings | 2,000 | 8 | 1 | 0 |
| A note that's plucked within 0.3 s of a slide | 1,000 | 9 | 2 | 2 |
| Stiff strings, whose eighth harmonic is up to 11 cents sharp | 5,500 | 23 | 14 | 0 |
| An echo that's 10 to 20 dB under the oud | 6,000 | 27 | 6 | 1 |
| A fan that's 48 to 66 dB under full scale | 7,000 | 56 | 13 | 3 |
| Clicks on faded pairs, whistles, knocks and dull notes | 10,500 | 277 | 262 | 0 |
| Soft notes in hum or hiss, and hum that starts late | 7,500 | 46 | 29 | 0 |
| An echo that's only 3 to 10 dB under the oud | 6,000 | 273 | 18 | 20 |
| A fan that's 42 to 48 dB under full scale | 7,000 | 683 | 103 | 53 |
| Hiss or rumble that's 30 to 48 dB under full scale | 6,000 | 1,147 | 30 | 79 |

Most of the other misreadings are a blank, an older string, or a reading that's up to 20 cents off. These are the sounds that it's known to misread:
- **A pluck with next to no fundamental.** If the odd harmonics start with under about a fiftieth of the power, the note reads an octave high until they return. A pair of strings that's plucked almost exactly half a period apart does that.
- **An octave leap that barely changes the sound.** That's a soft one from a note that had already faded to its overtone, or one that happens to cancel that overtone on a string that still rings. The reading stays in the old octave, as it did in 2 of the survey's 4,500 ordinary octave leaps, both after a phrase over an open string. So did 5 of 1,500 dull leaps that were only a little louder than the overtone. A second pluck of the same note was taken for a leap in 3 of 1,500.
- **A leap over a ringing pair.** It may stay in the old octave, however the last note was damped, and even if the pair's strings are only 3 cents apart. On such pairs, 150 phrases were played: a note, an open bass pair that rings on, a low note within 0.3 s, and its octave. The old octave stayed in 14, and in 12 of those the low note was a tone from the open pair. On single strings, all 150 were right.
- **A click on a pair that has faded to its overtone.** Near the quietest part of a beat, it may be taken for a leap. That's 6 clicks in a hundred, or 11 in hiss.
- **A few notes and tremolos over ringing strings.** Most are an octave high, where nearly all of a thin note's odd power lies under an older string's partial. A deep note is very rare in a quiet room, but can happen: another seed has shown a few in 45,000 takes.
- **A stiff string.** Its overtones pull the reading sharp of its fundamental. The takes allow as much as its eighth harmonic is sharp.
- **A note that's not far above a fan or hum.** It may be pulled off pitch, or read in the wrong octave. Within about 20 dB of a fan, it may read as a deep note, or as the last note if it's one of that one's overtones. So it may in any room, straight after a note that was still sounding. As it fades into a fan, it may show as a deep note for up to half a second.
- **A strong echo, a loud fan or a loud room.** The rules don't hold in the last three settings. A loud fan got a reading with nobody playing in 37 of 1,500 takes, and a quieter one in none.
- **Hum that starts late.** It reads as a note until it's learned. After 12 s of clicks and notes, 1 hum in a hundred still did. A microphone that wakes late, even by 20 ms, makes any hum such a one, so it's shown for about 2 s with nobody playing.
- **A soft reference tone.** After 10 s or more it's taken for the room. Notes that follow it at once, and aren't much louder, then get no reading until she pauses for about 3 s.
- **A string that rings in sympathy.** If it outlasts her note, it's shown in that note's place, though she never plucked it.
- **A knock that rings on.** One that takes over 30 ms or so to fall to a third can't be told from a short note.
- **A few slides over ringing strings.** Of the 11 in 8,000 that were misread within the limits, 6 were from 8 to 20 cents off, 3 were blank and 2 showed an older pitch. One that lands within a tone or so of a bass string may be pulled up to about 30 cents off. One on a thin pair near C5 may go blank, if its strongest harmonic is at the quietest part of a beat.
- **A vibrato over ringing bass strings.** Rarely, it reads an octave low.
- **A slide that can't be followed.** A note that's softer than the strings may be left on one of their overtones, or on the pitch that it started from, above all in the bass. A longer or quicker slide may be taken for a pluck, and read in the wrong octave.
- **A note that's plucked as a slide ends.** What was ringing can't be forecast while it moves, so the new note may be missed or read in the wrong octave.
- **A tremolo of 16 plucks a second or more.** The reading may be over 10 cents off, or be slow to follow a new note.
- **A chord.** Strings that are struck together may read as a deep note, or not at all. Very rarely, a softer note that comes straight after one is lost too.
- **A run of notes that are barely over the room, or a soft tremolo that's as even as a hum.** If no pluck can be made out, these are taken for the room. Notes then need up to 7 dB more, until she rests.
- **A note within about 30 cents of a ringing string.** The two may read as a pair does, between their pitches.
- **A very soft note over one string.** A note that's plucked more than 12 dB more softly than the string was has no rule, and may be missed or misread.
- **A note below C2 over several strings.** Within a tone or so of a ringing bass string, it may read up to about 15 cents off.

### How often a dying sound misleads it
These takes are meant to be hard: about half of the knocks, dampings and echoes are right at [their limits](#sounds-that-die-away), and most leaps come within half a second of the last pluck. Many notes are thin, hollow or pairs. A take counts if any reading from 250 ms on is wrong or missing.

| Setting | Takes | Misread | An octave high | A deep note |
|-|-:|-:|-:|-:|
| A knock on a lone note, in a quiet room or in hum | 2,500 | 6 | 6 | 0 |
| A knock over a ringing string | 1,000 | 26 | 5 | 7 |
| A leap, or any other note, after a soft damping | 4,000 | 15 | 9 | 0 |
| The same in hum | 1,500 | 38 | 37 | 0 |
| A leap over ringing strings, after a soft damping | 1,000 | 28 | 6 | 0 |
| A beating pair that's plucked again, counted from 120 ms | 1,000 | 12 | 11 | 1 |
| A plain note's leap in a strong echo | 1,000 | 3 | 0 | 0 |
| Any tone's leap, or a hollow note again, in a strong echo | 2,000 | 106 | 83 | 0 |
| A leap over ringing strings, in a strong echo | 2,000 | 61 | 2 | 0 |
| A knock or a soft damping, as well as a strong echo | 2,000 | 98 | 25 | 12 |

Most of the other misreadings leave the last note, or an older string, showing. These are the sounds that it's known to misread:
- **A thin or hollow note, straight after one at its own pitch.** The dying note or its echo may cancel the few odd harmonics that it has, or hum may hide them. It then reads an octave high. That's up to 9 such notes in a hundred.
- **A knock over a ringing string.** The string may be shown in the note's place, or the knock may leave a deep note.
- **A leap over ringing strings.** It may stay in the old octave if a string lies on the lower note's odd harmonics, since they then seem to ring on. So it may [over a ringing pair](#how-often-it-misreads).
- **A leap that's much softer than the note before, or two dying sounds at once.** What's left of the last note may still be too loud at 250 ms.
- **A reflection that comes as a second strike.** It may blank the reading for a moment, as a click does.

### How often a pair is misjudged
The takes are shared evenly among six rooms: a quiet one, the same with stiff strings, an echo, a fan, hum and hiss. They're meant to be hard: the gap, the softer string and the level over the room are often right at their limits. It's asked every 10 ms, and one bad answer makes a take count. "Can't tell" counts only where it has to tell.

| Setting | Takes | Can't tell | Over 2 cents off | Wrongly together | Wrongly apart |
|-|-:|-:|-:|-:|-:|
| A pair that's within 3 cents | 1,800 | 4 | 0 | 0 | 1 |
| A pair that's 3 to 6 cents apart | 1,800 | 8 | 0 | 0 | 0 |
| A pair that's 6 to 60 cents apart | 3,600 | 4 | 1 | 0 | 0 |
| Strings that differ in tone | 1,800 | 15 | 0 | 0 | 0 |
| A dull tone, with nothing above its second harmonic | 1,800 | 165 | 0 | 0 | 0 |
| A1 to C6, up to 100 cents apart and 12 dB softer | 1,800 | 3 | 1 | 2 | 0 |
| One string that moves, or fades into the room | 3,600 | 0 | 0 | 0 | 0 |
| A hard pluck that starts sharp | 1,800 | 16 | 0 | 0 | 0 |
| A vibrato, a slide or a turned peg | 5,400 | 2 | 1 | 2 | 1 |
| A click while it rings | 1,800 | 47 | 0 | 0 | 0 |
| Another pluck, or a tremolo | 3,600 | 10 | 0 | 0 | 0 |
| Over ringing strings | 3,600 | 8 | 10 | 0 | 1 |
| All | 32,400 | 282 | 13 | 4 | 3 |

The four that were wrongly together were pairs just 6 cents apart, for no more than 0.3 s. The three that were wrongly apart were pairs 2 or 3 cents apart, for no more than 0.1 s. These are the sounds that it's known to misjudge:
- **A dull tone in the bass.** Its few harmonics beat too slowly to tell 3 cents from 6 through any noise or echo, so it often can't tell. Pluck nearer the bridge. Harmonics above the sixth, or above about 1.35 kHz, aren't used.
- **A pair that's barely out of tune, and is moving or very uneven.** It may be called together for a moment. So may two strings of very different tones.
- **A pair that's barely in tune, and is moving or has nearly faded.** It may be called apart for a moment.
- **A click, or a soft pluck of the same note.** A click that's taken for a pluck starts the wait afresh. Very rarely, a pluck is taken for a click, and the last pluck's answer is shown for up to about 0.2 s.
- **A ringing string whose partial lies near one of the pair's.** It may pull a string a few cents off.
- **A note that's misread.** The pair is judged at the pitch that's being read, so a note that reads an octave high has its strings shown there too.

### How often the slow needle misreads
These takes are in a quiet room, and the counts include what the ordinary needle misreads too. A vibrato is of up to 40 cents at 4 to 7 Hz, and counts if it's ever shown more than 3 cents and an eighth of its depth from its middle.

| Setting | Takes | Misread |
|-|-:|-:|
| A vibrato on a lone note | 2,000 | 3 |
| A vibrato over ringing strings | 2,000 | 29 |
| Fading notes, leaps, runs and tremolos | 7,000 | 7 |
| Plucks a quarter tone or more from the last, by turns or after a slide, a sharp start or a vibrato | 5,000 | 8 |
| Slides over ringing strings | 4,000 | 11 |

These are the sounds that it's known to misread, where the ordinary needle doesn't:
- **A vibrato over ringing strings.** Its readings may stall on one side, which pulls the mean a few cents. A long stall is taken for a slide, and the swing shows until the mean has settled again, so one of 40 cents may be shown nearly 30 off. A vibrato of under 3 Hz is taken for slides throughout, and swings as it does with the ordinary needle.
- **A vibrato in a tremolo.** The strokes may catch only parts of its swings. One of 40 cents may then swing by 20 either way, or stay up to 16 to one side. It swings fully if its strokes are [taken for different notes](#hold-a-vibrato).
- **A slide on a lone string.** It's trailed by half a second, so after a long one another degree is shown meanwhile. A quick fourth is still a tone short 0.2 s after she stops.
- **A small slide over ringing strings.** One of a quarter tone or less may arrive some 20 ms late. One of up to about 150 cents is trailed by half a second, if the strings are too faint to be noticed, or are in tune with the note.
- **A note that's close to a vibrato's swings.** It's taken for the same note, as [above](#hold-a-vibrato).

## A map of the code
Start at `Tracker.step` in pitch/tracker.stet, which runs once for each 10 ms frame. In the code, a *strike* is a pluck, a click or a damping, and a *course* is a note's one or two strings.

| File | Its job |
|-|-|
| **The calls** | |
| oud.stet | The five functions that C calls |
| maqam.stet | Finds the nearest degree |
| **Each frame** | |
| pitch/intake.stet | Takes off the microphone's offset, filters and resamples the audio, and cuts it into 10 ms frames |
| pitch/tracker.stet | Has a frame's four stages and the tracker's states, and acts on what's found |
| pitch/tracker/noticing.stet | The stage that notices a strike |
| pitch/tracker/finding.stet | The stage that finds what's sounding |
| pitch/sound.stet | One frame's audio, as each search needs it |
| pitch/needle.stet | Smooths the pitch |
| pitch/slow.stet | Takes the mean for the slow needle, and starts it afresh when she leaves a note |
| **One note** | |
| pitch/wave.stet | Autocorrelation |
| pitch/note.stet | Finds a note and follows it, canceling a string that rings under it |
| pitch/attack.stet | Notices a pluck, and judges whether it was a leap |
| pitch/proposal.stet | Proposes a note from the correlation, and counts the frames that agree |
| **Ringing strings** | |
| pitch/predictor.stet | Notices a pluck among ringing strings, and tells a click or a slide from one |
| pitch/strikes.stet | Keeps each strike until it's due to be judged |
| pitch/spectrum.stet | Splits the audio by frequency |
| pitch/forecast.stet | Tells what a pluck added from what was ringing already |
| pitch/beats.stet | Forecasts two partials that beat |
| pitch/pluck.stet | Works out which note a strike added, and what rings under it |
| pitch/partials.stet | Measures a note's pitch among several strings |
| pitch/verdict.stet | Decides which note is the newest, when older strings ring |
| pitch/strings.stet | Keeps track of those strings, and of what may be read over them |
| **Slides** | |
| pitch/slide.stet | Decides when a slide has to be followed |
| pitch/finger.stet | Follows a note that slides among ringing strings |
| pitch/timbre.stet | Finds a note in the spectrum by the pattern of its harmonics |
| **Second looks** | |
| pitch/looks.stet | Says when a note gets a second look, as a knock, a damped note or an echo dies away |
| pitch/aftermath.stet | Takes that look with the correlation |
| pitch/doubt.stet | Takes it with the spectrum, over ringing strings |
| **The room** | |
| pitch/room.stet | Learns the room's noise and hum, and whether it has a pitch |
| pitch/rest.stet | Tells when she's resting, so that the room can be heard alone |
| pitch/hints.stet | Notices a note that's too soft to read, so that it isn't taken for the room |
| pitch/drone.stet | Notices a hum that's being read as a note, so that it's learned |
| **Pairs** | |
| pitch/course.stet | Decides when a pair is judged, and how long the answer stands |
| pitch/tape.stet | Keeps the last 0.64 s of audio, and splits it finely by frequency |
| pitch/modes.stet | Takes the sound around a harmonic apart into fading sines |
| pitch/algebra.stet | Complex least squares and roots, for that |
| pitch/unison.stet | Judges from those sines whether there are two strings |
| **Tests** | |
| tests/studio.tests | Synthesizes the sounds for the scenes beside it |
| hosts/c/trials.c, pairs.c, practice.c | Play random takes to the built library, for the scripts in test/ and slow/ |
| hosts/c/trials/ | The trials' scenes, with their allowances in kinds.c |
| hosts/c/synth.c, chance.c, tones.c, rooms.c | The sounds that those takes are made of |
| hosts/c/judge.c, course.c, tally.c | Say what was wrong with a reading or a pair's answer, and count it |
