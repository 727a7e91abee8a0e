// The rooms that the takes are played in.
#ifndef ROOMS_H
#define ROOMS_H

#include <stdbool.h>

#include "synth.h"

// pairs.c adds a room's number to its seed, so put a new one last.
typedef enum {
  quiet_room,
  stiff_strings,
  echoing_room,
  beside_a_fan,
  in_hum,
  in_hiss,
  // These are the strongest echoes that the rules allow: a long one, and a single reflection.
  lively_room,
  by_a_wall,
  // The rules are known not to hold in these.
  across_the_room,
  beside_a_loud_fan,
  loud_room,
  room_count,
} Room;

bool has_fan(Room room);
bool has_strong_echo(Room room);

// This is 0, unless the strings are stiff.
double any_stiffness(Room room);

// Adds either mains' hum from `at` on. It's up to a tenth of a hertz off.
void add_drifting_hum(Take *take, double level, double at);

// Each of these adds a room's noise to a take. The three programs draw it in different orders, and
// each has to keep to its own, or its seeds would play other takes.
void add_trial_noise(Take *take, Room room);
void add_pair_noise(Take *take, Room room);

// This one returns the noise's root mean square, in the band that's heard.
double add_practice_noise(Take *take, Room room);

// Each of these adds the room's echo of all that's in the take, if it has one.
void add_trial_echo(Take *take, Room room);
void add_pair_echo(Take *take, Room room);

#endif
