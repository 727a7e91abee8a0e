# Oud tuner
A pitch-tracking library for a tuner's C firmware. Give it blocks of audio, a tonic and a table of scale degrees, and it says which degree of the maqam is nearest, how sharp or flat the note is, and how sure it is.

It reads notes from A1 to C6 (55 to 1,047 Hz), from 16-bit mono audio at 8 to 192 kHz. It needs a 64-bit processor, 17 KB of state and about 35 KB of stack, and no heap. On a desktop's core, a second of audio takes about 2 ms, or 4 ms on ringing pairs that are plucked four to ten times a second. No 10 ms block of those took over 0.2 ms. slow/timing.sh measures these.

## Try it
```sh
stet build --lib c oud.stet --freestanding -o dist/c
cc -O2 -iquote dist/c hosts/c/tuner.c hosts/c/synth.c dist/c/oud_rt.c dist/c/liboud.a -lm -o dist/tuner
dist/tuner
```
That listens to a synthesized student, who plays Rast's third as a piano would, and then corrects it:
```text
  1.4 s  degree 3  octave +0  ..........|.........#  +50 cents  sharp     164.8 Hz  100% sure
  1.6 s  degree 3  octave +0  ..........#..........   +0 cents  in tune   160.1 Hz  100% sure
```
To hear raw audio of your own, give it the sample rate, the tonic and the degrees. This is Bayati on D3:
```sh
dist/tuner 48000 146.83 0 150 300 500 700 800 1000 < take.raw
```

## Call it
```c
#include "oud.h"

static oud_Tuner tuner;
static double tonic_hz = 130.81;
static double rast[] = {0, 200, 350, 500, 700, 900, 1050};  // Cents above the tonic.

void show_needle(int64_t degree, double cents, double confidence);
void hide_needle(void);
void show_problem(oud_Problem problem);

bool start(void) {
  oud_TunerOrProblem made = oud_Tuner_new(48000);
  if (made.kind == oud_TunerOrProblem_failed) return false;
  tuner = made.ok;
  return true;
}

void on_audio(const int16_t *samples, size_t count) {
  oud_Tuner_listen(&tuner, (oud_I16Slice){samples, count});

  oud_ReadingOrNoneOrProblem answer = oud_Tuner_read(&tuner, tonic_hz, (oud_F64Slice){rast, 7});
  if (answer.kind == oud_ReadingOrNoneOrProblem_failed) {
    show_problem(answer.failed);
  } else if (answer.ok.is_some) {
    show_needle(answer.ok.value.degree, answer.ok.value.cents, answer.ok.value.confidence);
  } else {
    hide_needle();
  }
}
```
Blocks may be of any size. The tuner doesn't keep the tonic or the table, so she can edit them at any time. Don't call `read` while `listen` is running on the same tuner, as from an interrupt. The header, dist/c/oud.h, describes each field. To ship, write `release` in place of `build`.

## How it works
| File | Its job |
|-|-|
| oud.stet | The three functions that C calls |
| maqam.stet | Finds the nearest degree |
| pitch/intake.stet | Takes off the microphone's offset, resamples and filters the audio, and cuts it into 10 ms frames |
| pitch/wave.stet | Autocorrelation |
| pitch/note.stet | Finds a note and follows it, canceling a string that rings under it |
| pitch/attack.stet | Notices a pluck, and judges whether it was a leap |
| pitch/predictor.stet | Notices a pluck among ringing strings |
| pitch/spectrum.stet | Splits the audio by frequency |
| pitch/forecast.stet | Tells what a pluck added from what was ringing already |
| pitch/beats.stet | Forecasts two partials that beat |
| pitch/partials.stet | Measures a note's pitch among several strings |
| pitch/strings.stet | Decides which note is the newest, when older strings ring |
| pitch/room.stet | Learns the room's noise and hum |
| pitch/needle.stet | Smooths the pitch |
| pitch/tracker.stet | Puts those together, frame by frame |

## Over strings that still ring
From 120 ms after its pluck, the newest note reads as itself, in its own octave. That's so over one ringing string if the note is plucked no more than 12 dB more softly than the string was, and over several if the note is at least 6 dB louder than all of them together. Where they're louder than that and the note can't be made out, there's no reading. This is for notes that are plucked one after another, and not for chords.

It holds for a string or a pair whose odd harmonics start with at least a twentieth of its power. A thinner note may read an octave high over ringing strings. Harmonics above 2 kHz aren't heard, and don't count.

A note that's plucked again blanks the reading for about 50 ms, so at up to ten plucks a second at least half of the reads give the note. Over ringing strings, the reading that comes back may be the last stroke's, until the new one has been measured at about 100 ms.

## What's proved
- A reading gives the distance from the pitch that was heard to the degree that it names, positive when sharp, and no degree of the table is nearer in any octave. Both hold to a fiftieth of a cent. Hearing the right pitch, and the logarithm that turns it into cents, are only tested.
- A sample rate, a tonic or a table is refused exactly when it's out of range. Otherwise, whenever a pitch was heard, there's a reading, whose confidence is from 0 to 1.
- No audio can make `listen` crash, loop forever or allocate. The same goes for `read` with any tonic and table, but for one check at run time: that the logarithm's answer is within ten octaves. That's tested at the extremes.

## What's only tested
Everything about hearing is tested on synthesized sound, and none of it on a real oud. That covers accuracy, holding the octave, following a leap within 120 ms, slides, tremolo, pairs of strings, notes over strings that still ring, ignoring a microphone's offset, and giving no reading for clicks, knocks, silence, noise or hum. The scenes are in tests/, and hosts/c/trials.c plays 7,500 random takes to the built library.

These are the sounds that it's known to misread:
- **A pluck with next to no fundamental.** If the odd harmonics start with under about a fiftieth of the power, the note reads an octave high until they return. A pair of strings that's plucked almost exactly half a period apart does that.
- **An octave leap that barely changes the sound.** That's a soft one from a note that had already faded to its overtone, or one that happens to cancel that overtone on a string that still rings. The reading stays in the old octave. More rarely, a second pluck of the same note is taken for a leap. Each is under 1 in 200 of the random takes on single strings. With pairs that are plucked up to 4 ms apart, about 1 in 16 leaps over a ringing course was misread, mostly because the new pair had no fundamental.
- **A chord.** Strings that are struck together may read as a deep note, or not at all.
- **A few notes over ringing strings.** The rule above doesn't hold for every take. Of the tests' 2,400 passages of thin notes, pairs and soft notes, about 1 in 100 has a misreading. In larger trials with random tones, about 1 in 400 of the notes that should be read was missed or misread, and far fewer with a strong fundamental. Most were an octave high, where nearly all of a thin note's odd power lay under an older string's partial. Some were an older string an octave below, and a very few a deep pitch that wasn't played, mostly over a pair that beats. A loud room, or a thump from the body with each pluck, makes that a few in 100.
- **A few tremolos over ringing strings.** Of the tests' 1,200, 10 have a stroke that's misread, or too few readings. Most of those are thin, or very low.
- **A note within about 30 cents of a ringing string.** The two may read as a pair does, between their pitches.
- **A very soft note over one string.** A note that's plucked more than 12 dB more softly than the string was has no rule, and may be missed or misread.
- **A note below C2 over several strings.** Within a tone or so of a ringing bass string, it may read up to about 15 cents off.
