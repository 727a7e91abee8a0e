#!/bin/sh
# Runs the small C caller, on its own student and on raw audio.
set -eu

sh hosts/c/build.sh dist tuner
dist/tuner > dist/student.txt
grep -q '^  0.2 s$' dist/student.txt
grep -q '^  1.4 s  degree 3  octave +0 .* +50 cents  sharp' dist/student.txt
grep -q '^  1.8 s  degree 3  octave +0 .* +0 cents  in tune' dist/student.txt
grep -q '^  2.2 s  degree 4  octave +0 .* -12 cents  flat' dist/student.txt
grep -q '^  3.0 s  degree 5  octave +1 .* in tune' dist/student.txt
grep -q '^  3.4 s$' dist/student.txt

# A second of a 160 Hz sawtooth, which is 349 cents above C3.
LC_ALL=C awk 'BEGIN { for (n = 0; n < 8000; n++) printf "%c%c", 1, 1 + n % 50 }' |
  dist/tuner 8000 130.81 0 200 350 | grep -q '^  1.0 s  degree 3 .* -1 cents  in tune   160.0 Hz'

status=0
dist/tuner 8000 130.81 0 half 2> dist/refusal.txt < /dev/null || status=$?
test $status = 2
grep -q '^degree 2 must be' dist/refusal.txt
