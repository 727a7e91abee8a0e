#!/bin/sh
# Measures the rates of misreading that README.md gives, in about ten minutes on four cores. Run
# it from the project's top. Another seed plays other takes.
#
#   survey.sh [SEED]
set -eu

sh hosts/c/build.sh dist/survey trials
printf '%s\n' hum thin basic slide finger fan loud-fan tremolo loud echo far stiff odd \
  echo-slide fan-slide stiff-slide middle slow-note slow-slide dying dying-hum lively wall |
  xargs -n 1 -P 4 dist/survey/trials survey "${1-2027}"
