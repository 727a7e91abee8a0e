// Scenes for the slow needle: a vibrato's middle, and notes that are close together.
#include <math.h>

#include "fingering.h"
#include "passage.h"
#include "scenes.h"

// From 0.6 s after it begins, the slow needle shows its middle. Half a second isn't a whole number
// of swings, which leaves up to an eighth of their depth in the mean.
static Faults shows_middle(const Heard *heard, Bend bend, double until, double cents, double pull) {
  double from = bend.from + 0.6;
  return covers(heard, from, until, 0.5) |
         is_never_off(heard, from, until, cents, 3 + bend.depth / 8 + pull);
}

// Half of these follow another note, which is damped.
Faults lone_middle(Tones *tones) {
  Scene scene = new_scene(1.8);
  double cents = any_stop(), before = any_degree(), at = 0.5;
  if (coin() && fabs(before - cents) >= 50) pluck(&scene, before, 0.1, at, 5000);

  Scene unbent = {.take = take_new(scene.take.rate, 0, 2)};
  pluck_in(tones, &unbent, cents, at, 5000);
  scene_note(&scene, cents, at);
  Bend bend = any_vibrato(at);
  Take note = take_bent(&unbent.take, 1.8, &bend, 1);
  for (size_t n = 0; n < note.size; n++) scene.take.sound[n] += note.sound[n];
  take_free(&unbent.take);
  take_free(&note);
  Heard heard = perform(&scene);
  return shows_middle(&heard, bend, 1.79, cents, 0);
}

Faults middle_over_strings(Tones *tones) {
  Fingering fingering = over_open_strings(1, 3);
  Bend bend = fingering.bends[fingering.bend_count++] = any_vibrato(fingering.at);
  double cents = fingering.cents, until;
  Scene scene = fingered_scene(tones, &fingering, loud_enough(), bend.from + 0.7, &until);
  Heard heard = perform(&scene);
  return shows_middle(&heard, bend, until, cents, pull_at(&fingering, cents));
}

// She compares three pitches that are a quarter tone to a tone apart, in any order.
static Faults compares_notes(bool is_over_a_string) {
  Passage passage = {.draw_tone = plain};
  double string = open_string(), step = coin() ? 50 : synth_between(50, 100), middle;
  do middle = any_stop();
  while (fabs(middle - string) < 300);
  if (is_over_a_string) add_note(&passage, string, 0, true, 3000);
  for (int stroke = 0; stroke < 8; stroke++) {
    double cents = middle + step * floor(synth_between(-1, 2));
    double gap = stroke == 0 ? 0.4 : coin() ? 0.25 : synth_between(0.15, 0.5);
    add_note(&passage, cents, gap, false, 4000);
  }

  return reads_each_note(&passage);
}

Faults notes_by_turns(void) { return compares_notes(false); }
Faults turns_over_a_string(void) { return compares_notes(true); }

static void bent_pluck(Scene *scene, double cents, double at, double until, Bend bend) {
  Take *take = &scene->take;
  double seconds = (double)take->size / take->rate;
  Take unbent = take_new(take->rate, 0, 2 * seconds);
  synth_tone(&unbent, next_note(scene, cents, at, never, 4000), plain_tone);
  Take note = take_bent(&unbent, seconds, &bend, 1);
  for (size_t n = 0; n < note.size; n++) {
    double time = (double)n / take->rate;
    take->sound[n] += note.sound[n] * (time < until ? 1 : exp((until - time) / 0.002));
  }

  take_free(&unbent);
  take_free(&note);
}

// The second note is a quarter tone to a tone from where the first was left. `within` of it is
// where it has to be shown from `wait` after its pluck.
static Faults follows_bent_note(Bend first, Bend second, double wait, double within) {
  Scene scene = new_scene(second.from + 0.6);
  double from = any_stop(), step = coin() ? 50 : synth_between(50, 200), at = second.from;
  double to = from + first.cents + (coin() ? step : -step);
  bent_pluck(&scene, from, 0.1, at, first);
  bent_pluck(&scene, to, at, never, second);
  Heard heard = perform(&scene);
  return covers(&heard, at + prompt, at + 0.59, 0.8) |
         is_never_off(&heard, at + wait, at + 0.59, to, within);
}

Faults note_after_a_lone_slide(void) {
  Bend slide = {.from = synth_between(0.3, 0.6)};
  slide.until = slide.from + slide_time() / 2;
  slide.cents = synth_between(-200, 200);
  double at = slide.until + synth_between(0.1, 0.4);
  return follows_bent_note(slide, (Bend){.from = at}, prompt, 5);
}

Faults notes_that_start_sharp(void) {
  Bend first = {.from = 0.1, .sharp = synth_between(0, 10), .settling = 0.1}, second = first;
  second.from += synth_between(0.25, 0.8);
  return follows_bent_note(first, second, prompt, 8);
}

// Until its mean has settled, the needle may be anywhere among the new note's swings.
Faults notes_with_a_vibrato(void) {
  Bend first = any_vibrato(0.1), second = first;
  second.from += synth_between(0.5, 0.9);
  return follows_bent_note(first, second, 0.3, 5 + second.depth);
}
