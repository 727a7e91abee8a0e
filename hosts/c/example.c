// Plays the tuner a tone of 162 Hz, and asks where that lies in Rast on C3.
#include <math.h>
#include <stdio.h>

#include "oud.h"

enum { rate = 48000, block_size = 480 };

static oud_Tuner tuner;
static const double tonic_hz = 130.81;
static const double rast[] = {0, 200, 350, 500, 700, 900, 1050};  // Cents above the tonic.

int main(void) {
  oud_TunerOrProblem made = oud_Tuner_new(rate);
  if (made.kind == oud_TunerOrProblem_failed) return 1;
  tuner = made.ok;

  // On the device, these blocks would come from the microphone.
  for (int at = 0; at < rate / 2; at += block_size) {
    int16_t block[block_size];
    for (int n = 0; n < block_size; n++) block[n] = 8000 * sin(2 * M_PI * 162 * (at + n) / rate);
    oud_Tuner_listen(&tuner, (oud_I16Slice){block, block_size});
  }

  oud_ReadingOrNoneOrProblem answer = oud_Tuner_read(&tuner, tonic_hz, (oud_F64Slice){rast, 7});
  if (answer.kind == oud_ReadingOrNoneOrProblem_failed) return 1;  // The tonic or the table is bad.
  if (answer.ok.is_some) {
    oud_Reading note = answer.ok.value;
    printf("degree %d, octave %d, %+.0f cents\n", (int)note.degree + 1, (int)note.octave,
           note.cents);
  } else {
    puts("no note");
  }
}
