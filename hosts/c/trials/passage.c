#include "passage.h"

#include <math.h>

void add_note(Passage *passage, double cents, double gap, bool rings_on, double level) {
  int last = passage->count - 1;
  double at = last < 0 ? 0.2 : passage->notes[last].at + gap;
  for (int n = 0; n <= last; n++) {
    Note *older = &passage->notes[n];
    bool is_stopped = !passage->rings_on[n] || passage->cents[n] == cents;
    if (is_stopped) older->until = fmin(older->until, at);
  }

  passage->cents[passage->count] = cents;
  passage->tones[passage->count] = passage->draw_tone(cents);
  passage->rings_on[passage->count] = rings_on;
  passage->notes[passage->count++] = (Note){hz_at(cents), at, never, level, plain_life};
}

int ringing_under(const Passage *passage, int newest, double *level) {
  int strings = 0;
  double at = passage->notes[newest].at, power = 0;
  for (int n = 0; n < newest; n++) {
    Note older = passage->notes[n];
    if (older.until <= at) continue;
    strings++;
    double age = at - older.at, cents = passage->cents[n];
    Tone tone = passage->tones[n];
    double beat = power_of(tone, cents, age, 1) / power_of(tone, cents, 0, 1);
    power += beat * pow(older.level * exp(-age / plain_life), 2);
  }

  *level = sqrt(power);
  return strings;
}

Heard play_passage(const Passage *passage, double end) {
  Scene scene = new_scene(end + 0.01);
  for (int n = 0; n < passage->count; n++) {
    scene_note(&scene, passage->cents[n], passage->notes[n].at);
    synth_tone(&scene.take, passage->notes[n], passage->tones[n]);
  }

  return perform(&scene);
}

Faults reads_each_note(const Passage *passage) {
  double end = passage->notes[passage->count - 1].at + 0.6;
  Heard heard = play_passage(passage, end);
  Faults faults = shows_only_what_was_played(&heard, 50);
  for (int n = 0; n < passage->count; n++) {
    Note note = passage->notes[n];
    double until = n + 1 < passage->count ? passage->notes[n + 1].at : end, ringing;
    bool must_read = ringing_under(passage, n, &ringing) <= 1 || note.level >= 2 * ringing;
    faults |= must_read ? reads(&heard, note.at + prompt, until, passage->cents[n], 5)
                        : is_never_off(&heard, note.at + prompt, until, passage->cents[n], 50);
  }

  return faults;
}
