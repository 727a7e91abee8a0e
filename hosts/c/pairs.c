// Plays thousands of random pairs of strings to the built library, and checks each answer about how
// they stand. The takes are the same on every run. Pitches are in cents above C3, and times are in
// seconds.
//
//   pairs ROOM               plays each kind in a room, and fails if any slip is too common
//   pairs survey SEED ROOM   plays more takes, and other ones, and only counts their slips
//   pairs ROOM KIND SEED     plays one take again, and prints its answers
#include <math.h>
#include <stdio.h>
#include <stdlib.h>
#include <string.h>

#include "chance.h"
#include "course.h"
#include "rooms.h"
#include "tally.h"
#include "tones.h"

static const char *const room_names[] = {
    [quiet_room] = "quiet", [stiff_strings] = "stiff", [echoing_room] = "echo",
    [beside_a_fan] = "fan", [in_hum] = "hum",          [in_hiss] = "hiss",
};

static Room room;

static Tuning new_tuning(double seconds) {
  Tuning tuning = {.take = take_new(any_rate(), 0, seconds + 0.06)};
  tuning.take.stiffness = any_stiffness(room);
  return tuning;
}

// Plays the tuning in the room, which the tuner has had 2 s to learn. Half of the time, it's only
// just loud enough at the time `due`.
static Slips perform(Tuning *tuning, double due) {
  Take *oud = &tuning->take, take = take_new(oud->rate, 2, (double)oud->size / oud->rate);
  add_pair_noise(&take, room);
  double noise = 0, peak = 0;
  for (size_t n = 0; n < take.size; n++) {
    noise += take.sound[n] * take.sound[n] / (double)take.size;
    peak = fmax(peak, fabs(oud->sound[n]));
  }

  double lead = pow(10, up_to(30, 60) / 10), power = tuning->rules[(int)(due * 100)].power;
  double gain = fmin(fmax(sqrt(lead * noise / power), 2000 / peak), 20000 / peak);
  for (size_t n = 0; n < take.size; n++) take.sound[n] += gain * oud->sound[n];
  for (int frame = 0; frame < max_frames; frame++) {
    Rule *rule = &tuning->rules[frame];
    rule->must_tell &= gain * gain * rule->power >= 999 * noise;
  }

  add_pair_echo(&take, room);
  take_free(oud);
  return check_answers(&take, tuning->rules);
}

static String any_string(void) {
  static const Tone *const tones[] = {&plain_tone, &hollow_tone, &bright_tone};
  String string = {.gain = 1, .life = synth_between(0.35, 1)};
  int tone = (int)synth_between(0, 6);
  if (tone < 3) {
    memcpy(string.amplitudes, tones[tone]->amplitudes, sizeof tones[tone]->amplitudes);
  } else if (tone == 3) {
    string.position = synth_between(0.1, 0.3);
  } else if (tone == 4) {
    string.amplitudes[0] = synth_between(0.3, 1);
    string.amplitudes[1] = synth_between(0.2, 1);
    for (int k = 2; k < synth_harmonics; k++) string.amplitudes[k] = synth_between(0, 2) / (k + 1);
    string.odd_haste = synth_between(1, 3);
  } else {
    // The odd harmonics have a twentieth of the power, shared out in any way.
    double powers[2] = {0};
    for (int k = 1; k <= synth_exact_harmonics; k++) {
      powers[k % 2] += pow(string.amplitudes[k - 1] = synth_between(0, 1) / k, 2);
    }

    for (int k = 1; k <= synth_exact_harmonics; k++) {
      string.amplitudes[k - 1] *= sqrt((k % 2 ? 0.05 : 0.95) / powers[k % 2]);
    }
  }

  return string;
}

// It has next to nothing above its second harmonic.
static String dull_string(void) {
  double life = synth_between(0.35, 1);
  return (String){.gain = 1, .life = life, .amplitudes = {1, synth_between(0, 0.4)}};
}

static Course single(String string, double cents, double at) {
  string.cents = cents;
  return (Course){.count = 1, .strings = {string}, .at = at, .until = never};
}

// Either string may be the softer, and either the later. Lifelike ones differ a little in tone.
static Course pair(String string, double cents, double apart, double softer_by, double at) {
  Course course = {.count = 2, .strings = {string, string}, .at = at, .until = never};
  course.strings[0].cents = cents - apart / 2;
  course.strings[1].cents = cents + apart / 2;
  course.strings[coin()].gain = pow(10, -softer_by / 20);
  double delay = coin() ? 0 : synth_between(0, 0.01);
  course.strings[coin()].delay = delay;
  if (string.position || string.odd_haste) {
    String *other = &course.strings[coin()];
    other->life *= synth_between(0.8, 1.25);
    other->position *= synth_between(0.85, 1.15);
    for (int k = 0; k < synth_harmonics; k++) other->amplitudes[k] *= synth_between(0.7, 1.3);
  }

  return course;
}

// The bass is the hardest, since it beats the slowest.
static double any_note(void) { return coin() ? synth_between(e2, 200) : synth_between(e2, c5); }
static double in_tune(void) { return up_to(2.99, 0); }
static double in_between(void) { return synth_between(3, 6); }
static double a_little_apart(void) { return up_to(6.01, 20); }
static double far_apart(void) { return coin() ? up_to(20.01, 40) : up_to(59.99, 40); }

static Course even_pair(String string, double cents, double apart, double at) {
  return pair(string, cents, apart, up_to(5.9, 0), at);
}

// This is one string, or a pair that stands in any way that has to be told.
static Course course_of(String string, double cents, double at) {
  static double (*const gaps[])(void) = {in_tune, a_little_apart, far_apart};
  int kind = (int)synth_between(0, 4);
  return kind == 3 ? single(string, cents, at) : even_pair(string, cents, gaps[kind](), at);
}

static Course any_course(double cents, double at) { return course_of(any_string(), cents, at); }
static double first_pluck(void) { return synth_between(0.1, 0.2); }

static Slips alone(Course course) {
  Tuning tuning = new_tuning(course.at + 2);
  tuning_add(&tuning, course, NAN, 0);
  return perform(&tuning, course.at + synth_between(0.85, 1.5));
}

static Slips pair_of(double (*gap)(void)) {
  String string = any_string();
  double cents = any_note(), apart = gap();
  return alone(even_pair(string, cents, apart, first_pluck()));
}

static Slips pair_in_tune(void) { return pair_of(in_tune); }
static Slips pair_in_between(void) { return pair_of(in_between); }
static Slips close_pair(void) { return pair_of(a_little_apart); }
static Slips wide_pair(void) { return pair_of(far_apart); }

static Slips dull_course(void) {
  String string = dull_string();
  double cents = any_note();
  return alone(course_of(string, cents, first_pluck()));
}

// Each string has its own tone, and fades at its own rate.
static Slips unlike_strings(void) {
  double cents = any_note(), at = first_pluck();
  Course course = any_course(cents, at);
  String other = any_string();
  other.cents = course.strings[1].cents;
  course.strings[1] = other;
  return alone(course);
}

// It needn't be told, but it mustn't be called together.
static Slips uneven_pair(void) {
  String string = coin() ? any_string() : dull_string();
  double cents = synth_between(a1, c6), apart = coin() ? a_little_apart() : up_to(99.9, 20);
  double softer_by = up_to(11.9, 0);
  Course course = pair(string, cents, apart, softer_by, first_pluck());
  return alone(course);
}

static Course bent(Course course, Bend bend) {
  course.strings[0].bend = course.strings[1].bend = bend;
  return course;
}

static Bend any_slide(double at) {
  Bend bend = {.from = at + synth_between(0.05, 0.8)};
  bend.until = bend.from + 0.05 * exp2(synth_between(0, 4));
  bend.cents = 4 * exp2(synth_between(0, 7));
  if (coin()) bend.cents *= -1;
  return bend;
}

static Bend any_vibrato(double at) {
  Bend bend = {.from = at + (coin() ? 0 : synth_between(0, 0.8))};
  bend.depth = 40 / exp2(synth_between(0, 4));
  bend.hz = synth_between(3, 7);
  return bend;
}

static Slips restless_string(void) {
  String string = coin() ? any_string() : dull_string();
  double cents = synth_between(a1, c6), at = first_pluck();
  Bend hard = {.from = at, .sharp = synth_between(5, 40)};
  hard.settling = synth_between(0.03, 0.3);
  Bend bend = coin() ? any_vibrato(at) : coin() ? any_slide(at) : hard;
  Slips slips = alone(bent(single(string, cents, at), bend));

  // It may not have settled.
  return slips & ~(1u << untold);
}

// It's near one of the mains' harmonics, and is left to fade into the room.
static Slips fading_string(void) {
  String string = coin() ? any_string() : dull_string();
  double hz = (coin() ? 50 : 60) * (int)synth_between(2, 6);
  double cents = 1200 * log2(hz / hz_at(0)) + synth_between(-100, 100);
  Tuning tuning = new_tuning(4);
  tuning_add(&tuning, single(string, cents, first_pluck()), NAN, 0);
  return perform(&tuning, 0.4);
}

static Slips hard_pluck(void) {
  double cents = any_note();
  Course course = any_course(cents, first_pluck());
  return alone(bent(course, (Bend){.from = course.at, .sharp = up_to(10, 0), .settling = 0.08}));
}

static Slips vibrato(void) {
  double cents = any_note();
  Course course = any_course(cents, first_pluck());
  return alone(bent(course, any_vibrato(course.at)));
}

static Slips after_bending(Course course, double stop) {
  Tuning tuning = new_tuning(stop + 1.2);
  tuning_add(&tuning, course, NAN, 0);
  return perform(&tuning, stop + 0.85);
}

static Slips slide(void) {
  double cents = any_note();
  Course course = any_course(cents, first_pluck());
  Bend bend = any_slide(course.at);
  return after_bending(bent(course, bend), bend.until);
}

// One string is brought to where it would be in any other pair.
static Slips turned_peg(void) {
  String string = any_string();
  double cents = any_note(), apart = synth_between(0, 60);
  Course course = even_pair(string, cents, apart, first_pluck());
  Bend bend = any_slide(course.at);
  bend.cents = apart - (coin() ? in_tune() : coin() ? a_little_apart() : far_apart());
  course.strings[0].bend = bend;
  return after_bending(course, bend.until);
}

static Slips click(void) {
  double cents = any_note();
  Course course = any_course(cents, first_pluck());
  Tuning tuning = new_tuning(2.2);
  tuning_add(&tuning, course, NAN, 0);
  double at = synth_between(0.4, 1.5), level = sqrt(take_power(&tuning.take, at));
  synth_click(&tuning.take, at, level * synth_between(0.5, 4));

  // It takes this long to tell a click from a pluck.
  for (int frame = 0; frame <= 12; frame++) tuning.rules[(int)(at * 100) + frame].must_tell = false;
  return perform(&tuning, 1.5);
}

// The last note is stopped by the next, which is often the same one, retuned, or its octave.
static Slips another_pluck(void) {
  String string = any_string();
  double cents = any_note(), at = synth_between(0.4, 1.8);
  Course first = course_of(string, cents, first_pluck());
  first.until = at - (coin() ? 0 : synth_between(0, 0.03));
  Tuning tuning = new_tuning(at + 1.2);
  tuning_add(&tuning, first, NAN, 0);
  if (coin()) cents = coin() ? any_note() : cents + (cents < 700 ? 1200 : -1200);
  Course second = course_of(string, cents, at);
  double gain = exp2(synth_between(-2, 1));
  for (int n = 0; n < 2; n++) second.strings[n].gain *= gain;
  tuning_add(&tuning, second, NAN, 0);
  return perform(&tuning, at + 0.85);
}

static Slips tremolo(void) {
  String string = coin() ? any_string() : dull_string();
  double cents = any_note(), gap = 0.08 * exp2(synth_between(0, 2.3));
  Course course = course_of(string, cents, first_pluck());
  Tuning tuning = new_tuning(1.5);
  for (double until; course.at < 1.3 && tuning.count < max_notes; course.at = until) {
    course.until = until = course.at + gap * synth_between(0.9, 1.1);
    tuning_add(&tuning, course, NAN, 0);
  }

  // No stroke may last long enough to have a rule, and then it's as loud as can be.
  return perform(&tuning, tuning.courses[0].at + 0.13);
}

static Slips over_open_strings(void) {
  int count = (int)synth_between(1, 4);
  double at = 0.1, gap = synth_between(0.25, 0.6);
  Tuning tuning = new_tuning(at + gap * count + 1.4);
  for (int n = 0; n < count; n++, at += gap) {
    tuning_add(&tuning, any_course(open_string(), at), NAN, 0);
  }

  // Three notes in four are a degree of Rast, which often shares harmonics with those strings.
  int step = (int)synth_between(2, 22);
  double cents = degree_at(step) + synth_between(-10, 10);
  if (coin() && coin()) cents = any_note();
  Course course = any_course(cents, at);
  tuning_add(&tuning, course, up_to(12.5, 24), at + 0.8);
  return perform(&tuning, at + 0.85);
}

// An older string that's a little off an octave, a twelfth or a fifth beats with the note just as a
// partner would. It may be as loud as the note.
static Slips over_a_false_partner(void) {
  static const double intervals[] = {1200, 1200, 1902, 2400, 702, 498};
  double cents = any_note(), interval = intervals[(int)synth_between(0, 6)];
  double older = cents + (cents - interval > a1 && coin() ? -interval : interval);
  double at = synth_between(0.4, 1.5), off_by = 4 * exp2(synth_between(0, 3.5));
  Tuning tuning = new_tuning(at + 1.8);
  String string = any_string();
  tuning_add(&tuning, single(string, older + (coin() ? off_by : -off_by), 0.1), NAN, 0);
  Course course = coin() ? single(any_string(), cents, at) : any_course(cents, at);
  tuning_add(&tuning, course, synth_between(0, 18), at + 0.4);
  return perform(&tuning, at + 0.85);
}

// A kind says how many of its takes in each room may have each slip. README.md lists the ways.
typedef struct {
  const char *name;
  Slips (*play)(void);
  int may_have[room_count][slip_count];
} Kind;

static const Kind kinds[] = {
    {"a pair in tune", .play = pair_in_tune},
    {"a close pair", .play = close_pair},
    {"a wide pair", .play = wide_pair},
    // In the bass, one or two harmonics beat too slowly to tell 3 cents from 6 through any noise.
    {"a dull tone", .play = dull_course,
     {[quiet_room][untold] = 2, [stiff_strings][untold] = 3, [echoing_room][untold] = 4,
      [beside_a_fan][untold] = 2, [in_hiss][untold] = 3}},
    // One string may have next to none of the high harmonics, where a close pair shows best.
    {"unlike strings", .play = unlike_strings, {[in_hiss] = {[untold] = 1, [not_together] = 1}}},
    {"an uneven pair", .play = uneven_pair},
    {"a restless string", .play = restless_string},
    {"a fading string", .play = fading_string, {[echoing_room][untold] = 1}},
    {"a hard pluck", .play = hard_pluck, {[echoing_room][untold] = 1}},
    {"a vibrato", .play = vibrato},
    {"a slide", .play = slide},
    // A low harmonic may seem to show a pair that's just in tune as one that's just out.
    {"a turned peg", .play = turned_peg, {[stiff_strings][untold] = 1}},
    // A click may be taken for a pluck, or be loud enough to hide a string.
    {"a click", .play = click, {[echoing_room][untold] = 1, [beside_a_fan][untold] = 3}},
    {"another pluck", .play = another_pluck, {[stiff_strings][untold] = 1}},
    {"a tremolo", .play = tremolo},
    // An older string's partial may pull one of the pair's.
    {"over open strings", .play = over_open_strings, {[in_hiss][off] = 1}},
    {"over a false partner", .play = over_a_false_partner, {[echoing_room][off] = 1}},
    // Either answer will do, but there has to be one.
    {"a pair in between", .play = pair_in_between},
    {0},
};

// Returns whether no slip was more common than its kind allows.
static bool try_kind(const Kind *kind, int takes) {
  Tally tally = {"pairs", room_names[room], kind->name, .names = slip_names};
  bool has_passed = true;
  while (tally.takes < takes) {
    uint64_t seed = synth_seed;
    Slips slips = kind->play();
    tally_add(&tally, slips);
    has_passed &= tally_check(&tally, slips, kind->may_have[room], seed);
  }

  tally_print(&tally);
  return has_passed;
}

static bool try_room(int takes_of_each_kind) {
  bool has_passed = true;
  for (const Kind *kind = kinds; kind->name; kind++) {
    has_passed &= try_kind(kind, takes_of_each_kind);
  }

  return has_passed;
}

int main(int count, char **words) {
  // Rooms that run side by side mustn't split each other's lines.
  setvbuf(stdout, NULL, _IOLBF, 0);
  if (count != 2 && count != 4) return 2;

  bool is_survey = count == 4 && !strcmp(words[1], "survey");
  while (strcmp(room_names[room], words[is_survey ? 3 : 1])) {
    if (++room == sizeof room_names / sizeof *room_names) return 2;
  }

  synth_seed = room + (is_survey ? strtoull(words[2], NULL, 10) : 1);
  if (count == 2) return !try_room(30);
  if (is_survey) {
    try_room(300);
    return 0;
  }

  is_printing = true;
  synth_seed = strtoull(words[3], NULL, 10);
  for (const Kind *kind = kinds; kind->name; kind++) {
    if (!strcmp(kind->name, words[2])) return kind->play() != 0;
  }

  return 2;
}
