#include "course.h"

#include <math.h>
#include <stdio.h>
#include <stdlib.h>

#include "oud.h"

const char *const slip_names[] = {"can't tell", "off", "wrongly together", "wrongly apart"};

static const double afresh = 0.12, wide_wait = 0.4, full_wait = 0.8;

static double decibels(double ratio) { return 10 * log10(ratio); }

// Returns a take of one of a course's strings alone.
static Take sound_of(const Take *like, const Course *course, int n) {
  const String *string = &course->strings[n];
  double seconds = (double)like->size / like->rate;
  bool is_bent = string->bend.cents || string->bend.depth || string->bend.sharp;

  // A slide up uses the string's sound more quickly.
  Take take = take_new(like->rate, 0, is_bent ? 1.5 * seconds : seconds + 0.001);
  take.stiffness = like->stiffness;
  Note note = {hz_at(string->cents), course->at + string->delay, course->until,
               4000 * string->gain, string->life};
  if (string->position) synth_string(&take, note, string->position);
  else if (!string->odd_haste) synth_exact_note(&take, note, string->amplitudes);
  else synth_harmonic_note(&take, note, string->amplitudes, string->odd_haste);
  if (!is_bent) return take;

  Take bent = take_bent(&take, seconds + 0.001, &string->bend, 1);
  take_free(&take);
  return bent;
}

// Returns the lowest harmonic of either pitch that's within a semitone of the other, or else 0.
static int shared_harmonic(double a, double b) {
  for (int k = 1; k <= 16; k++) {
    if (fabs(fabs(a - b) - 1200 * log2(k)) < 100) return k;
  }

  return 0;
}

static Rule rule_at(const Tuning *tuning, const Course *course, double time,
                    const double powers[2], double older_power) {
  const String *first = &course->strings[0], *last = &course->strings[course->count - 1];
  double a = first->cents + bent_by(first->bend, time), b = last->cents + bent_by(last->bend, time);
  Rule rule = {.applies = true, .lower = fmin(a, b), .upper = fmax(a, b)};
  rule.power = powers[0] + powers[1];
  double apart = rule.upper - rule.lower;
  double softer_by = course->count == 2 ? fabs(decibels(powers[0] / powers[1])) : 0;
  for (int n = 0; n < course->count; n++) {
    Bend bend = course->strings[n].bend;
    bool is_moving = bend.cents && time < bend.until + full_wait;
    rule.may_trail |= time >= bend.from && (is_moving || bend.depth);
  }

  // A vibrato moves both strings alike, so it's no excuse for calling them together.
  bool is_retuned = rule.may_trail && first->bend.cents != last->bend.cents;
  rule.may_be_together = apart < 6 || apart > 100 || softer_by > 12 || is_retuned;
  rule.may_be_apart = apart > 3 || is_retuned;
  bool is_in_range = apart <= 60 && softer_by <= 6 && e2 <= (a + b) / 2 && (a + b) / 2 <= c5;
  rule.must_tell = time - course->at >= (apart >= 20 ? wide_wait : full_wait) && !rule.may_trail &&
                   is_in_range && rule.power >= pow(10, 1.2) * older_power;
  for (const Course *older = tuning->courses; older < tuning->courses + tuning->count; older++) {
    for (int n = 0; n < older->count && older->until > course->at; n++) {
      double cents = older->strings[n].cents;
      int with_lower = shared_harmonic(cents, rule.lower);
      int with_upper = shared_harmonic(cents, rule.upper);
      if (with_lower || with_upper) rule.must_tell = false;
      if (with_lower == 1 || with_upper == 1) rule.applies = false;
    }
  }

  return rule;
}

void tuning_add(Tuning *tuning, Course course, double lead, double due) {
  Take *take = &tuning->take, sounds[2];
  double power = 0;
  for (int n = 0; n < course.count; n++) {
    sounds[n] = sound_of(take, &course, n);
    if (!isnan(lead)) power += take_power(&sounds[n], due);
  }

  double gain = isnan(lead) ? 1 : sqrt(pow(10, lead / 10) * take_power(take, due) / power);
  for (int frame = (int)(course.at * 100) + 1; frame < max_frames; frame++) {
    double time = frame / 100.0, powers[2] = {0};
    tuning->rules[frame] = (Rule){0};
    double end = fmin(course.until, (double)take->size / take->rate - 0.051);
    if (time < course.at + afresh || time > end) continue;

    for (int n = 0; n < course.count; n++) powers[n] = gain * gain * take_power(&sounds[n], time);
    tuning->rules[frame] = rule_at(tuning, &course, time, powers, take_power(take, time));
  }

  for (int n = 0; n < course.count; n++) {
    for (size_t at = 0; at < take->size; at++) take->sound[at] += gain * sounds[n].sound[at];
    take_free(&sounds[n]);
  }

  synth_click(take, course.at, gain * synth_between(0, 1500));
  if (tuning->count == max_notes) abort();
  tuning->courses[tuning->count++] = course;
}

static bool is_off(oud_StringPitch string, double degree, double cents) {
  return fabs(degree + string.cents - cents) > 2 ||
         fabs(hz_at(degree + string.cents) / string.hz - 1) > 1e-9;
}

static Slips slips_in(oud_Pair pair, oud_Reading reading, Rule rule) {
  double degree = rast[reading.degree] + 1200 * (double)reading.octave;
  double cents = degree + reading.cents;
  if (!rule.applies || cents < rule.lower - 100 || cents > rule.upper + 100) return 0;
  if (pair.kind == oud_Pair_cannot_tell) return rule.must_tell << untold;
  if (pair.kind == oud_Pair_together) return !rule.may_be_together << not_together;
  if (!rule.may_be_apart) return 1 << not_apart;
  if (rule.may_trail) return 0;

  oud_Strings strings = pair.apart;
  if (is_off(strings.lower, degree, rule.lower)) return 1 << off;
  return is_off(strings.upper, degree, rule.upper) << off;
}

static void print(int frame, oud_Pair pair, Rule rule, Slips slips) {
  static const char *const names[] = {"no note", "can't tell", "together", "apart"};
  printf("%.2f s  %-10s", frame / 100.0, names[pair.kind]);
  if (pair.kind == oud_Pair_apart) {
    printf("  %+.1f and %+.1f", pair.apart.lower.cents, pair.apart.upper.cents);
  }

  if (rule.applies) printf("  of %.1f and %.1f", rule.lower, rule.upper);
  puts(slips ? "  WRONG" : "");
}

Slips check_answers(Take *take, const Rule rules[max_frames]) {
  oud_Tuner tuner = oud_Tuner_new(take->rate).ok;
  oud_F64Slice degrees = {rast, 7};
  Slips all = 0;
  ptrdiff_t at = -take->lead;
  for (int frame = 0; frame < max_frames; frame++) {
    ptrdiff_t end = (frame * take->rate + 99) / 100;
    if (end > (ptrdiff_t)take->size) break;

    while (at < end) {
      int16_t block[256];
      size_t size = 0;
      while (at < end && size < 256) block[size++] = take_sample(take, at++);
      oud_Tuner_listen(&tuner, (oud_I16Slice){block, size});
    }

    oud_ReadingOrNone reading = oud_Tuner_read(&tuner, hz_at(0), degrees).ok;
    oud_Pair pair = oud_Tuner_read_pair(&tuner, hz_at(0), degrees).ok;
    if (reading.is_some == (pair.kind == oud_Pair_no_note)) abort();

    Slips slips = reading.is_some ? slips_in(pair, reading.value, rules[frame]) : 0;
    if (is_printing) print(frame, pair, rules[frame], slips);
    all |= slips;
  }

  take_free(take);
  return all;
}
