#include "synth.h"

#include <complex.h>
#include <math.h>
#include <stdlib.h>

static const double tau = 6.283185307179586;
static const double damping_time = 0.005;

static double *zeros(size_t size) {
  double *numbers = calloc(size, sizeof *numbers);
  if (!numbers) abort();
  return numbers;
}

Take take_new(int rate, double lead, double seconds) {
  Take take = {.rate = rate, .size = (size_t)(seconds * rate), .lead = (ptrdiff_t)(lead * rate)};
  take.sound = zeros((size_t)take.lead + take.size) + take.lead;
  return take;
}

void take_free(Take *take) { free(take->sound - take->lead); }

int16_t take_sample(const Take *take, ptrdiff_t at) {
  return (int16_t)lround(fmax(-32768, fmin(32767, take->sound[at])));
}

void take_skip(Take *take, double seconds) {
  size_t samples = (size_t)(seconds * take->rate);
  take->sound += samples, take->lead += (ptrdiff_t)samples, take->size -= samples;
}

uint64_t synth_seed = 1;

double synth_between(double low, double high) {
  synth_seed = synth_seed * 6364136223846793005u + 1442695040888963407u;
  return low + (high - low) * (double)(synth_seed >> 11) / 9007199254740992.0;
}

// Returns noise whose root mean square is 1.
static double hiss(void) {
  return synth_between(-1, 1) + synth_between(-1, 1) + synth_between(-1, 1);
}

// Returns how much of a note is let through at a time, as it starts and as it's damped.
static double envelope(const Take *take, Note note, double time) {
  if (time >= note.at + 0.001 && time <= note.until) return 1;
  if (take->damping > 0 && time > note.until) return exp((note.until - time) / take->damping);
  return fmax(0, fmin(1, fmin((time - note.at) / 0.001, 1 + (note.until - time) / damping_time)));
}

// Returns the time by which nothing is left of a note.
static double end_of(const Take *take, Note note) {
  return note.until + fmax(damping_time, 12 * take->damping);
}

double synth_overtone(const Take *take, int k) {
  return k * sqrt((1 + take->stiffness * k * k) / (1 + take->stiffness));
}

// Adds one of a note's harmonics, which starts as the imaginary part of `value`.
static void add_partial(Take *take, Note note, int k, double complex value, double life) {
  double hz = note.hz * synth_overtone(take, k);
  if (hz >= take->rate / 2.0) return;

  double end = fmin((double)take->size, end_of(take, note) * take->rate);
  double complex step = cexp((I * tau * hz - 1 / life) / take->rate);
  for (size_t n = (size_t)ceil(note.at * take->rate); (double)n < end; n++, value *= step) {
    take->sound[n] += envelope(take, note, (double)n / take->rate) * cimag(value);
  }
}

// These are the harmonics of the same pulse as below, whose delay line can't be made stiff.
static void stiff_string(Take *take, Note note, double position) {
  for (int k = 1; k <= 16; k++) {
    double complex value = note.level * 2 / (tau * k) * (1 - cexp(-I * tau * k * position));
    add_partial(take, note, k, value, note.life / (0.98 + 0.02 * k * k));
  }
}

// This is the Karplus-Strong model: a wave goes round a delay line, and loses treble on each trip.
void synth_string(Take *take, Note note, double position) {
  if (take->stiffness > 0) {
    stiff_string(take, note, position);
    return;
  }

  // At a low rate the model's overtones would be out of tune, so it takes several steps a sample.
  int steps = (int)ceil(44100.0 / take->rate);

  // The three-point filter delays by one sample, and an all-pass filter adds the fraction.
  double period = steps * take->rate / note.hz, angle = tau / period;
  size_t length = (size_t)(period - 1.5);
  double fraction = period - 1 - (double)length;
  double tuning = sin((1 - fraction) * angle / 2) / sin((1 + fraction) * angle / 2);
  double loss = exp(-1 / (note.hz * note.life));
  double spread = fmin(0.25, 0.02 * (1 - loss) / (1 - cos(angle)));

  // The force on the bridge is a pulse, whose width is set by where the string was plucked.
  double *line = zeros(length), width = position * (double)length;
  for (size_t n = 0; n < length; n++) line[n] = fmax(0, fmin(1, width - (double)n)) - position;

  double last = 0, before_last = 0, filtered = 0, tuned = 0;
  for (size_t step = (size_t)(note.at * take->rate * steps), at = 0;; step++) {
    size_t n = step / (size_t)steps;
    double out = line[at], time = (double)n / take->rate;
    if (n >= take->size || time > end_of(take, note)) break;

    take->sound[n] += note.level * envelope(take, note, time) * out / steps;
    double next = loss * (spread * (out + before_last) + (1 - 2 * spread) * last);
    tuned = tuning * (next - tuned) + filtered;
    filtered = next, before_last = last, last = out;
    line[at] = tuned;
    at = (at + 1) % length;
  }

  free(line);
}

void synth_harmonic_note(Take *take, Note note, const double amplitudes[synth_harmonics],
                         double odd_haste) {
  for (int k = 1; k <= synth_harmonics && k * note.hz < take->rate / 2.0; k++) {
    double wait = ceil(note.at * take->rate) / take->rate - note.at;
    double phase = synth_between(0, tau) + tau * k * note.hz * wait;
    double life = note.life / ((0.85 + 0.15 * k) * (k % 2 ? odd_haste : 1));
    add_partial(take, note, k, note.level / 2 * amplitudes[k - 1] * cexp(I * phase), life);
  }
}

void synth_exact_note(Take *take, Note note, const double amplitudes[synth_exact_harmonics]) {
  for (int k = 1; k <= synth_exact_harmonics; k++) {
    add_partial(take, note, k, note.level * amplitudes[k - 1], note.life);
  }
}

double bent_by(Bend bend, double time) {
  if (time < bend.from) return 0;
  double slid = time < bend.until ? (time - bend.from) / (bend.until - bend.from) : 1;
  double sharp = bend.sharp ? bend.sharp * exp((bend.from - time) / bend.settling) : 0;
  return sharp + bend.cents * slid + bend.depth * sin(tau * bend.hz * (time - bend.from));
}

// Reads the sound between two samples, off the cubic through the nearest four.
static double sound_at(const Take *take, double place) {
  if (place < 1 || place >= (double)take->size - 2) return 0;
  const double *near = take->sound + (size_t)place;
  double x = place - floor(place);
  return (x + 1) * (x - 2) * (near[0] * (x - 1) - near[1] * x) / 2 +
         x * (x - 1) * (near[2] * (x + 1) - near[-1] * (x - 2)) / 6;
}

Take take_bent(const Take *take, double seconds, const Bend *bends, int count) {
  Take bent = take_new(take->rate, 0, seconds);
  double place = 0;
  for (size_t n = 0; n < bent.size; n++) {
    double cents = 0;
    for (int b = 0; b < count; b++) cents += bent_by(bends[b], (double)n / take->rate);
    bent.sound[n] = sound_at(take, place);
    place += cents ? exp2(cents / 1200) : 1;
  }

  return bent;
}

double take_power(const Take *take, double at) {
  size_t start = (size_t)((at - 0.05) * take->rate), size = (size_t)take->rate / 10;
  if (start + size > take->size) abort();

  double sum = 0;
  for (size_t n = start; n < start + size; n++) sum += take->sound[n] * take->sound[n];
  return sum / (double)size;
}

void synth_click(Take *take, double at, double level) {
  size_t start = (size_t)(at * take->rate);
  for (size_t n = 0; n < (size_t)take->rate / 50 && start + n < take->size; n++) {
    take->sound[start + n] += level * hiss() * exp(-(double)n / take->rate / 0.002);
  }
}

void synth_noise(Take *take, double level, double corner_hz) {
  double keep = exp(-tau * corner_hz / take->rate), value = 0;
  for (ptrdiff_t n = -take->lead; n < (ptrdiff_t)take->size; n++) {
    value = value * keep + hiss() * sqrt(1 - keep * keep);
    take->sound[n] += level * value;
  }
}

// This is hiss through a resonator. It has been running for a while when the take starts.
void synth_fan(Take *take, double level, double hz, double width_hz) {
  double keep = exp(-tau * width_hz / 2 / take->rate);
  double complex step = keep * cexp(I * tau * hz / take->rate), value = hiss();
  value += I * hiss();
  for (ptrdiff_t n = -take->lead; n < (ptrdiff_t)take->size; n++) {
    value = value * step + hiss() * sqrt(2 * (1 - keep * keep));
    take->sound[n] += level * creal(value);
  }
}

void synth_hum(Take *take, double level, double hz, double at) {
  static const double least[] = {0.2, 0.2, 0, 0, 0}, most[] = {1, 1, 1, 0.3, 0.3};
  double complex values[5];
  double power = 0;
  for (int k = 0; k < 5; k++) {
    double amplitude = synth_between(least[k], most[k]);
    values[k] = amplitude * cexp(I * synth_between(0, tau));
    power += amplitude * amplitude / 2;
  }

  for (int k = 0; k < 5; k++) {
    double complex step = cexp(I * tau * hz * (k + 1) / take->rate), value = values[k];
    for (ptrdiff_t n = (ptrdiff_t)(at * take->rate); n < (ptrdiff_t)take->size; n++) {
      take->sound[n] += level / sqrt(power) * cimag(value *= step);
    }
  }
}

// The reflections come at random times, with random signs, until they have fallen by 50 dB.
void synth_echo(Take *take, double share, double life) {
  enum { reflections = 160 };
  double *echo = zeros(take->size), power = 0;
  for (int reflection = 0; reflection < reflections; reflection++) {
    double delay = 0.003 + (reflection + synth_between(0, 1)) / reflections * life * 50 / 60;
    double gain = copysign(pow(1000, -delay / life), synth_between(-1, 1));
    size_t lag = (size_t)(delay * take->rate);
    for (size_t n = lag; n < take->size; n++) echo[n] += gain * take->sound[n - lag];
    power += gain * gain;
  }

  for (size_t n = 0; n < take->size; n++) take->sound[n] += echo[n] * sqrt(share / power);
  free(echo);
}

void synth_reflection(Take *take, double share, double delay) {
  size_t lag = (size_t)(delay * take->rate);
  for (size_t n = take->size; n-- > lag;) take->sound[n] += sqrt(share) * take->sound[n - lag];
}
