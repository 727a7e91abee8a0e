#!/bin/sh
# Runs the small C caller, on its own student and on raw audio.
set -eu

sh hosts/c/build.sh dist tuner
dist/tuner > dist/student.txt
grep -q '^  0.2 s$' dist/student.txt
grep -q '^  1.4 s  degree 3  octave +0 .* +50 cents  sharp' dist/student.txt
grep -q '^  1.8 s  degree 3  octave +0 .* +0 cents  in tune' dist/student.txt
grep -q '^  2.2 s  degree 4  octave +0 .* -12 cents  flat' dist/student.txt
grep -q '^  3.0 s  degree 5  octave +1 .* in tune' dist/student.txt
grep -q '^  3.4 s$' dist/student.txt

# Both strings of a pair that's apart are drawn, and it isn't called in tune until they're together.
apart='.......#..|..#.......  -15 and +15 cents  apart  145.6 and 148.1 Hz'
for time in 4.0 4.2 4.4 4.6; do
  grep -Fqx "  $time s  degree 2  octave +0  $apart" dist/student.txt
done

grep -q '^  5.6 s  degree 2  octave +0 .* in tune .* together$' dist/student.txt

# Her vibrato swings the needle, unless it's the slow one. That still shows each note before it.
grep -q '^  6.8 s  degree 3  octave +0 .* sharp' dist/student.txt
grep -q '^  7.2 s  degree 3  octave +0 .* flat' dist/student.txt
dist/tuner --slow > dist/slow.txt
for time in 1.6 6.8 7.0 7.2 7.4 7.6 7.8; do
  grep -q "^  $time s  degree 3  octave +0 .* [+-][01] cents  in tune" dist/slow.txt
done

grep -q '^  2.8 s  degree 5  octave +1 .* in tune' dist/slow.txt
grep -Fqx "  4.4 s  degree 2  octave +0  $apart" dist/slow.txt

# A second of a 160 Hz sawtooth, which is 349 cents above C3.
for switch in '' --slow; do
  LC_ALL=C awk 'BEGIN { for (n = 0; n < 8000; n++) printf "%c%c", 1, 1 + n % 50 }' |
    dist/tuner $switch 8000 130.81 0 200 350 |
    grep -q '^  1.0 s  degree 3 .* -1 cents  in tune   160.0 Hz'
done

status=0
dist/tuner 8000 130.81 0 half 2> dist/refusal.txt < /dev/null || status=$?
test $status = 2
grep -q '^degree 2 must be' dist/refusal.txt
