#include "rooms.h"

#include <math.h>

#include "chance.h"

bool has_fan(Room room) { return room == beside_a_fan || room == beside_a_loud_fan; }
bool has_strong_echo(Room room) { return room == lively_room || room == by_a_wall; }

// The stiffest has its eighth harmonic 11 cents sharp.
double any_stiffness(Room room) {
  return room == stiff_strings ? synth_between(0.00002, 0.0002) : 0;
}

// From 4 bits to 7 is from 66 to 48 dB under full scale.
static double any_level(double fewest_bits, double most_bits) {
  return exp2(synth_between(fewest_bits, most_bits));
}

// Even a quiet room has this.
static void add_floor(Take *take, double least) {
  double level = synth_between(least, 25);
  synth_noise(take, level, synth_between(100, 5000));
}

// It's anything from rumble to hiss.
static void add_hiss(Take *take, double level) {
  synth_noise(take, level, exp2(synth_between(6, 12)));
}

void add_drifting_hum(Take *take, double level, double at) {
  double hz = coin() ? 50 : 60;
  synth_hum(take, level, hz + synth_between(-0.1, 0.1), at);
}

// A fan is at 60 to 960 Hz, and is 1/4 to 1/32 of that wide.
static double any_fan_hz(void) { return 60 * exp2(synth_between(0, 4)); }
static double any_fan_width(double hz) { return hz / exp2(synth_between(2, 5)); }

static double power_on_time(const Take *take) { return -(double)take->lead / take->rate; }

void add_trial_noise(Take *take, Room room) {
  add_floor(take, 0);
  if (room == loud_room) add_hiss(take, any_level(7, 10));
  if (room == in_hum) add_drifting_hum(take, any_level(5, 7), power_on_time(take));
  if (has_fan(room)) {
    double hz = any_fan_hz(), width = any_fan_width(hz);
    synth_fan(take, room == beside_a_fan ? any_level(4, 7) : any_level(7, 8), hz, width);
  }
}

void add_pair_noise(Take *take, Room room) {
  add_floor(take, 1);
  double level = any_level(4, 7);
  if (room == in_hiss) add_hiss(take, level);
  if (room == in_hum) synth_hum(take, level, coin() ? 50.03 : 59.95, power_on_time(take));
  if (room == beside_a_fan) {
    double hz = any_fan_hz();
    synth_fan(take, level, hz, any_fan_width(hz));
  }
}

double add_practice_noise(Take *take, Room room) {
  if (room == quiet_room) {
    // No room is taken to be quieter than 78 dB under full scale.
    synth_noise(take, synth_between(0, 5), take->rate);
    return 4;
  }

  if (room == in_hiss) {
    // A quarter of hiss is in the band.
    double level = any_level(4, 7);
    synth_noise(take, 2 * level, take->rate);
    return level;
  }

  double hz = has_fan(room) ? any_fan_hz() : coin() ? 50 : 60, level = any_level(5, 7);
  synth_noise(take, 5, take->rate);
  if (has_fan(room)) synth_fan(take, level, hz, any_fan_width(hz));
  else synth_exact_note(take, (Note){hz, 0, never, level, INFINITY}, (double[6]){1, 1, 0.6});
  return level;
}

static double share_of(double decibels_down) { return pow(10, -decibels_down / 10); }
static double any_echo_life(void) { return synth_between(0.2, 0.6); }

void add_trial_echo(Take *take, Room room) {
  if (room == echoing_room || room == across_the_room) {
    double decibels_down = room == echoing_room ? synth_between(10, 20) : synth_between(3, 10);
    synth_echo(take, share_of(decibels_down), any_echo_life());
  }

  if (room == lively_room) synth_echo(take, 0.1, 0.6);
  if (room == by_a_wall) {
    double decibels_down = coin() ? 10 : synth_between(10, 20);
    synth_reflection(take, share_of(decibels_down), synth_between(0.01, 0.15));
  }
}

void add_pair_echo(Take *take, Room room) {
  if (room != echoing_room) return;

  double life = any_echo_life();
  synth_echo(take, share_of(up_to(10, 20)), life);
}
