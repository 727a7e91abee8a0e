// Plays long random sessions to the built library, to check that what she has played makes no
// difference to how well she's heard. The sessions are the same on every run. Pitches are in cents
// above C3, times are in seconds, and loudness is in dB over the room.
//
//   practice ROOM [SEED]   plays each kind of session there, and fails if too much is misread
#include <math.h>
#include <stdio.h>
#include <stdlib.h>
#include <string.h>

#include "chance.h"
#include "judge.h"
#include "oud.h"
#include "rooms.h"
#include "tones.h"

enum { rate = 16000, block_size = rate / 100, seconds = 50, sessions_of_each_kind = 16 };

typedef struct {
  Take take;
  // The room's root mean square, in the band that's heard.
  double room;
  // When the next note will be plucked.
  double now;
  // The plain notes, each of which has to be read.
  int count;
  double cents[2 * seconds], at[2 * seconds];
} Session;

// Returns a degree of Rast in the octave from C3.
static double middle_degree(void) { return rast[(int)synth_between(0, 7)]; }

static void string(Session *session, double cents, double loudness, double delay, double length) {
  double level = session->room * pow(10, loudness / 20) / plain_root_mean_square;
  Note note = {hz_at(cents), session->now + delay, session->now + length, level, plain_life};
  synth_tone(&session->take, note, plain_tone);
}

static void plain_note(Session *session, double loudness) {
  double cents = session->cents[session->count] = middle_degree();
  session->at[session->count++] = session->now;
  string(session, cents, loudness, 0, 0.5);
  session->now += 0.5;
}

// Each of these plays something for a `length` of time. Most are missed or misread.
typedef void Sound(Session *session, double length);

static void nothing(Session *session, double length) { (void)session, (void)length; }

static void any_note(Session *session, double length) {
  string(session, synth_between(-1200, 2400), synth_between(4, 30), 0, length);
}

static void short_note(Session *session, double length) {
  string(session, middle_degree(), 25, 0, length - synth_between(0.06, 0.12));
}

static void too_soft(Session *session, double length) {
  string(session, middle_degree(), synth_between(4, 9), 0, length);
}

static void one_soft_string(Session *session, double length) { string(session, 700, 8, 0, length); }

// The second string is nearly half a period late, which leaves little of the odd harmonics.
static void thin_pair(Session *session, double length) {
  double cents = middle_degree(), loudness = synth_between(14, 20);
  string(session, cents - 1, loudness, 0, length);
  string(session, cents + 1, loudness - 2, synth_between(0.45, 0.55) / hz_at(cents), length);
}

static void chord(Session *session, double length) {
  double cents = middle_degree();
  for (int n = 0; n < 3; n++) string(session, cents + n * synth_between(300, 480), 25, 0, length);
}

static void too_high(Session *session, double length) {
  string(session, synth_between(3900, 4300), 25, 0, length);
}

// She plays on at one pace for over half a minute, and then plays notes that are just loud enough.
static void long_run(Session *session, Sound *sound, double softest) {
  double length = 0.25 * exp2(synth_between(0, 3));
  for (; session->now < 40; session->now += length) sound(session, length);
  for (int n = 0; n < 6; n++) plain_note(session, softest);
}

// She plays the sound once or twice before each plain note.
static void in_turns(Session *session, Sound *sound, double softest) {
  while (session->now < 40) {
    for (int n = (int)synth_between(1, 3); n > 0; n--, session->now += 0.5) sound(session, 0.5);
    plain_note(session, softest + synth_between(3, 9));
  }
}

typedef struct {
  int notes, lost, readings_of_room;
} Score;

// A note is read if at least half of the reads from 120 to 500 ms give it.
static bool is_read(const double *heard, double cents, double at) {
  int right = 0;
  for (int frame = 12; frame <= 50; frame++) {
    right += fabs(heard[lround(100 * at) + frame] - cents) <= 15;
  }

  return right >= 20;
}

static void play_session(Session *session, Score *score) {
  static double heard[100 * seconds + 1];
  oud_Tuner tuner = oud_Tuner_new(rate).ok;
  for (int frame = 1, at = 0; frame <= 100 * seconds; frame++) {
    int16_t block[block_size];
    for (int n = 0; n < block_size; n++) block[n] = take_sample(&session->take, at++);
    oud_Tuner_listen(&tuner, (oud_I16Slice){block, block_size});
    oud_ReadingOrNone got = oud_Tuner_read(&tuner, hz_at(0), (oud_F64Slice){rast, 7}).ok;
    heard[frame] = got.is_some ? 1200 * log2(got.value.hz / hz_at(0)) : NAN;
    score->readings_of_room += got.is_some && frame > 100 * (session->now + 0.2);
  }

  take_free(&session->take);
  for (int n = 0; n < session->count; n++) {
    score->notes++;
    score->lost += !is_read(heard, session->cents[n], session->at[n]);
  }
}

// A room that she practices in, and what's asked of the tuner there.
typedef struct {
  const char *name;
  Room room;
  // The softest that any degree can be, and still be read there after a rest.
  double softest;
  // Even after a rest, a fan may happen to spoil a note. This is how many of each hundred.
  int may_lose;
} Venue;

static const Venue venues[] = {
    {"fan", beside_a_fan, 17, 3},
    {"hum", in_hum, 23, 0},
    {"hiss", in_hiss, 14, 0},
    {"quiet", quiet_room, 12, 0},
    {0},
};

static const struct {
  const char *name;
  void (*play)(Session *, Sound *, double softest);
  Sound *sound;
  // This is added to the room's allowance.
  int may_lose;
} kinds[] = {
    {"after a rest", long_run, nothing, 0},
    {"after any notes", long_run, any_note, 0},
    {"after short notes", long_run, short_note, 0},
    {"after notes that are too soft", long_run, too_soft, 0},
    {"after one soft string", long_run, one_soft_string, 0},
    {"after thin pairs", long_run, thin_pair, 0},
    {"after notes that are too high", long_run, too_high, 0},
    {"after chords", long_run, chord, 0},
    {"between rests", in_turns, nothing, 0},
    {"between notes that are too soft", in_turns, too_soft, 0},
    {"between thin pairs", in_turns, thin_pair, 0},
    {"between notes that are too high", in_turns, too_high, 0},
    // A note that has a partial where one of the chord's was may seem to have that string under it.
    {"between chords", in_turns, chord, 1},
    {0},
};

static bool try_venue(const Venue *venue) {
  bool has_passed = true;
  for (int kind = 0; kinds[kind].name; kind++) {
    Score score = {0};
    for (int n = 0; n < sessions_of_each_kind; n++) {
      Session session = {.take = take_new(rate, 0, seconds), .now = 3};
      session.room = add_practice_noise(&session.take, venue->room);
      kinds[kind].play(&session, kinds[kind].sound, venue->softest);
      play_session(&session, &score);
    }

    int may_lose = venue->may_lose + kinds[kind].may_lose;
    bool is_good = 100 * score.lost <= may_lose * score.notes && !score.readings_of_room;
    printf("%-5s %-32s %d of %d notes lost, %d readings of the room%s\n", venue->name,
           kinds[kind].name, score.lost, score.notes, score.readings_of_room,
           is_good ? "" : ": FAILED");
    has_passed &= is_good;
  }

  return has_passed;
}

int main(int count, char **words) {
  // Rooms that run side by side mustn't split each other's lines.
  setvbuf(stdout, NULL, _IOLBF, 0);
  if (count == 3) synth_seed = strtoull(words[2], NULL, 10);
  for (const Venue *venue = venues; count > 1 && venue->name; venue++) {
    if (!strcmp(venue->name, words[1])) return !try_venue(venue);
  }

  return 2;
}
