#include "chance.h"

#include "judge.h"
#include "synth.h"

bool coin(void) { return synth_between(0, 1) < 0.5; }

double up_to(double limit, double easiest) {
  return coin() ? limit : synth_between(easiest, limit);
}

int any_rate(void) {
  static const int rates[] = {16000, 22050, 44100, 48000};
  return rates[(int)synth_between(0, 4)];
}

double open_string(void) {
  static const double strings[] = {-1200, -700, -300, 0, 200, 700, 1200};
  return strings[(int)synth_between(0, 7)];
}

double degree_at(int step) { return rast[step % 7] + 1200 * (step / 7 - 1); }

double any_degree(void) { return degree_at((int)synth_between(0, 19)); }

double any_stop(void) {
  return synth_between(0, 1) < 0.8 ? any_degree() : synth_between(-1200, 2400);
}
