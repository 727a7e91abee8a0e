# Oud tuner
A pitch-tracking library for a tuner's C firmware. Give it blocks of audio, a tonic and a table of scale degrees, and it says which degree of the maqam is nearest, how sharp or flat the note is, and how sure it is.

It reads notes from A1 to C6 (55 to 1,047 Hz), from 16-bit mono audio at 8 to 192 kHz. It needs a 64-bit processor, 17 KB of state and about 35 KB of stack, and no heap. On a desktop's core, a second of audio takes about 2 ms, or 4 ms on ringing pairs that are plucked four to ten times a second, and 5 ms under a vibrato over such pairs. No 10 ms block of those took over 0.2 ms. slow/timing.sh measures these.

## Try it
```sh
stet build --lib c oud.stet --freestanding -o dist/c
cc -O2 -iquote dist/c hosts/c/tuner.c hosts/c/synth.c dist/c/oud_rt.c dist/c/liboud.a -lm -o dist/tuner
dist/tuner
```
That listens to a synthesized student, who plays Rast's third as a piano would, and then corrects it:
```text
  1.4 s  degree 3  octave +0  ..........|.........#  +50 cents  sharp     164.8 Hz  100% sure
  1.6 s  degree 3  octave +0  ..........#..........   +0 cents  in tune   160.1 Hz  100% sure
```
To hear raw audio of your own, give it the sample rate, the tonic and the degrees. This is Bayati on D3:
```sh
dist/tuner 48000 146.83 0 150 300 500 700 800 1000 < take.raw
```

## Call it
```c
#include "oud.h"

static oud_Tuner tuner;
static double tonic_hz = 130.81;
static double rast[] = {0, 200, 350, 500, 700, 900, 1050};  // Cents above the tonic.

void show_needle(int64_t degree, double cents, double confidence);
void hide_needle(void);
void show_problem(oud_Problem problem);

bool start(void) {
  oud_TunerOrProblem made = oud_Tuner_new(48000);
  if (made.kind == oud_TunerOrProblem_failed) return false;
  tuner = made.ok;
  return true;
}

void on_audio(const int16_t *samples, size_t count) {
  oud_Tuner_listen(&tuner, (oud_I16Slice){samples, count});

  oud_ReadingOrNoneOrProblem answer = oud_Tuner_read(&tuner, tonic_hz, (oud_F64Slice){rast, 7});
  if (answer.kind == oud_ReadingOrNoneOrProblem_failed) {
    show_problem(answer.failed);
  } else if (answer.ok.is_some) {
    show_needle(answer.ok.value.degree, answer.ok.value.cents, answer.ok.value.confidence);
  } else {
    hide_needle();
  }
}
```
Blocks may be of any size. The tuner doesn't keep the tonic or the table, so she can edit them at any time. Don't call `listen` or `read` until `new` has made the tuner, since `listen` never returns on one that's all zeros. Nor call `read` while `listen` is running on the same tuner, as from an interrupt. The header, dist/c/oud.h, describes each field. To ship, write `release` in place of `build`.

## How it works
| File | Its job |
|-|-|
| oud.stet | The three functions that C calls |
| maqam.stet | Finds the nearest degree |
| pitch/intake.stet | Takes off the microphone's offset, filters and resamples the audio, and cuts it into 10 ms frames |
| pitch/wave.stet | Autocorrelation |
| pitch/note.stet | Finds a note and follows it, canceling a string that rings under it |
| pitch/attack.stet | Notices a pluck, and judges whether it was a leap |
| pitch/predictor.stet | Notices a pluck among ringing strings, and tells a click or a slide from one |
| pitch/spectrum.stet | Splits the audio by frequency |
| pitch/forecast.stet | Tells what a pluck added from what was ringing already |
| pitch/beats.stet | Forecasts two partials that beat |
| pitch/partials.stet | Measures a note's pitch among several strings |
| pitch/strings.stet | Decides which note is the newest, when older strings ring |
| pitch/timbre.stet | Finds a note in the spectrum by the pattern of its harmonics |
| pitch/finger.stet | Follows a note that slides among ringing strings |
| pitch/room.stet | Learns the room's noise and hum, and whether it has a pitch |
| pitch/rest.stet | Tells when she's resting, so that the room can be heard alone |
| pitch/hints.stet | Notices a note that's too soft to read, so that it isn't taken for the room |
| pitch/drone.stet | Notices a hum that's being read as a note, so that it's learned |
| pitch/needle.stet | Smooths the pitch |
| pitch/tracker.stet | Puts those together, frame by frame |

## Over strings that still ring
From 120 ms after its pluck, the newest note reads as itself, in its own octave. That's so over one ringing string if the note is plucked no more than 12 dB more softly than the string was, and over several if the note is at least 6 dB louder than all of them together. Where they're louder than that and the note can't be made out, there's no reading. This is for notes that are plucked one after another, and not for chords.

It holds for a string or a pair whose odd harmonics start with at least a twentieth of its power. A thinner note may read an octave high over ringing strings. Harmonics above 2 kHz aren't heard, and don't count.

A note that's plucked again blanks the reading for about 50 ms, so at up to ten plucks a second at least half of the reads give the note. Over ringing strings, the reading that comes back may be the last stroke's, until the new one has been measured at about 100 ms.

## Sliding over them
From 200 ms after her finger stops, the reading is the pitch where it stopped, in its own octave. Until then it may trail or be blank, and any reading lies between the slide's two ends. That's so for single strings and pairs, over any number of ringing strings, even if the slide starts on, passes or lands on one of their overtones, or passes one's own pitch. Its limits are these:
- The note was being read when the slide began.
- It slides by no more than a fourth, up or down, in 0.1 s or more.
- It's then at least 6 dB louder than all the ringing strings together.
- The limits on thin notes, and on a note within about 30 cents of a ringing string, stand.

After a softer, longer or quicker slide, the reading may be blank, or go back to a string that's ringing. It's not left on a pitch that her finger has gone from. A vibrato of up to 40 cents either way, at up to 7 Hz, gets a reading four times in five or more.

Of 8,000 random slides within those limits, 11 were misread: 6 were from 8 to 20 cents off, 3 were blank and 2 showed an older pitch. The rates for the rest are below.

## What's proved
- A reading gives the distance from the pitch that was heard to the degree that it names, positive when sharp, and no degree of the table is nearer in any octave. Both hold to a fiftieth of a cent. Of two degrees that are as near, once they and the pitch are rounded to a hundredth of a cent, it names the earlier. Hearing the right pitch, and the logarithm that turns it into cents, are only tested.
- A sample rate, a tonic or a table is refused exactly when it's out of range. The refusal names the first thing that's wrong: the tonic, then an empty table, then the first bad degree, by its index. Otherwise, whenever a pitch was heard, there's a reading.
- Block sizes make no difference. However the audio is cut up, `listen` leaves the whole tuner as it would be had each sample come alone.
- The confidence is from 0 to 1. It's worked out from two shares of the sound: what doesn't repeat with the note, and the room's. It's at least 0.96 if both are under a hundredth, and 0 once either reaches a third. Measuring those shares and passing them in is only tested, and so is its being the note's share of the sound over several strings.
- Whatever came before, a frame gets no pitch if its level is measured at 74 dB or more under full scale. Filtering the audio, measuring its level and passing the frame's answer on to `read` are only tested.
- No audio can make `listen` crash, loop forever or allocate. The same goes for `read` with any tonic and table, but for one check at run time: that the logarithm's answer is within ten octaves. That's tested at the extremes.

## What's only tested
Everything about hearing is tested on synthesized sound, and none of it on a real oud. That covers accuracy, holding the octave, following a leap within 120 ms, slides and vibrato, tremolo, pairs of strings, notes and their confidence over strings that still ring, hearing as well after long playing as after a rest, ignoring a microphone's offset, and giving no reading for clicks, knocks, whistles, noise, hum or a fan.

The scenes are in tests/, and hosts/c/trials.c plays 18,500 random takes to the built library, in all but the last three settings below. Each kind of take has its own allowance for each way of misreading it, so one can't turn into another unnoticed. None may show a deep note that wasn't played, but for one that's plucked just as a slide ends.

hosts/c/practice.c plays 832 random sessions of about 40 s, beside a fan, in hum, in hiss and in a quiet room. They check that plain notes are read after, or between, sounds that are missed or misread, and that the room then gets no reading. None of those notes may be lost, but for three in a hundred beside a fan, and one more in a hundred between chords.

## How often it misreads
slow/survey.sh measures these, on takes that, but for one, the tuner wasn't mended against. Many takes have several notes, and one wrong or missing reading makes a take count as misread.

| Setting | Takes | Misread | An octave high | A deep note |
|-|-:|-:|-:|-:|
| Ordinary notes, leaps, runs and clicks | 19,500 | 15 | 7 | 0 |
| Thin notes, pairs and soft notes over ringing strings | 13,500 | 89 | 65 | 0 |
| Tremolos over ringing strings | 6,000 | 37 | 19 | 0 |
| Slides over ringing strings | 8,000 | 11 | 0 | 0 |
| The same on stiff strings, with an echo or beside a fan | 3,000 | 2 | 0 | 0 |
| Softer slides, from 6 dB over the strings to 9 dB under | 1,000 | 14 | 2 | 2 |
| Longer or quicker slides | 2,000 | 6 | 2 | 0 |
| Vibratos over ringing strings | 2,000 | 8 | 1 | 0 |
| A note that's plucked within 0.3 s of a slide | 1,000 | 9 | 2 | 2 |
| Stiff strings, whose eighth harmonic is up to 11 cents sharp | 5,500 | 23 | 14 | 0 |
| An echo that's 10 to 20 dB under the oud | 6,000 | 29 | 6 | 1 |
| A fan that's 48 to 66 dB under full scale | 7,000 | 56 | 13 | 3 |
| Clicks on faded pairs, whistles, knocks and dull notes | 10,500 | 278 | 262 | 0 |
| Soft notes in hum or hiss, and hum that starts late | 7,500 | 46 | 29 | 0 |
| An echo that's only 3 to 10 dB under the oud | 6,000 | 282 | 17 | 21 |
| A fan that's 42 to 48 dB under full scale | 7,000 | 683 | 103 | 53 |
| Hiss or rumble that's 30 to 48 dB under full scale | 6,000 | 1,146 | 30 | 79 |

Most of the other misreadings are a blank, an older string, or a reading that's up to 20 cents off. These are the sounds that it's known to misread:
- **A pluck with next to no fundamental.** If the odd harmonics start with under about a fiftieth of the power, the note reads an octave high until they return. A pair of strings that's plucked almost exactly half a period apart does that.
- **An octave leap that barely changes the sound.** That's a soft one from a note that had already faded to its overtone, or one that happens to cancel that overtone on a string that still rings. The reading stays in the old octave, as it did in 1 of the survey's 3,000 ordinary octave leaps. So did 6 of 1,500 dull leaps that were only a little louder than the overtone. A second pluck of the same note was taken for a leap in 3 of 1,500.
- **A click on a pair that has faded to its overtone.** Near the quietest part of a beat, it may be taken for a leap. That's 6 clicks in a hundred, or 11 in hiss.
- **A few notes and tremolos over ringing strings.** Most are an octave high, where nearly all of a thin note's odd power lies under an older string's partial. A deep note is very rare in a quiet room, but can happen: another seed has shown a few in 45,000 takes.
- **A stiff string.** Its overtones pull the reading sharp of its fundamental. The takes allow as much as its eighth harmonic is sharp.
- **A note that's not far above a fan or hum.** It may be pulled off pitch, or read in the wrong octave. Within about 20 dB of a fan, it may read as a deep note, or as the last note if it's one of that one's overtones. So it may in any room, straight after a note that was still sounding. As it fades into a fan, it may show as a deep note for up to half a second.
- **A strong echo, a loud fan or a loud room.** The rules don't hold in the last three settings. A loud fan got a reading with nobody playing in 37 of 1,500 takes, and a quieter one in none.
- **Hum that starts late.** It reads as a note until it's learned. After 12 s of clicks and notes, 1 hum in a hundred still did.
- **A knock that rings on.** One that takes over 30 ms or so to fall to a third can't be told from a short note.
- **A few slides over ringing strings.** One that lands within a tone or so of a bass string may be pulled up to about 30 cents off. One on a thin pair near C5 may go blank, if its strongest harmonic is at the quietest part of a beat.
- **A slide that can't be followed.** A note that's softer than the strings may be left on one of their overtones, or on the pitch that it started from, above all in the bass. A longer or quicker slide may be taken for a pluck, and read in the wrong octave.
- **A note that's plucked as a slide ends.** What was ringing can't be forecast while it moves, so the new note may be missed or read in the wrong octave.
- **A tremolo of 16 plucks a second or more.** The reading may be over 10 cents off, or be slow to follow a new note.
- **A chord.** Strings that are struck together may read as a deep note, or not at all. Very rarely, a softer note that comes straight after one is lost too.
- **A run of notes that are barely over the room, or a soft tremolo that's as even as a hum.** If no pluck can be made out, these are taken for the room. Notes then need up to 7 dB more, until she rests.
- **A note within about 30 cents of a ringing string.** The two may read as a pair does, between their pitches.
- **A very soft note over one string.** A note that's plucked more than 12 dB more softly than the string was has no rule, and may be missed or misread.
- **A note below C2 over several strings.** Within a tone or so of a ringing bass string, it may read up to about 15 cents off.
