#!/bin/sh
# Measures the rates for pairs that README.md gives, in about five minutes on four cores. Run it
# from the project's top. Another seed plays other takes.
#
#   pairs.sh [SEED]
set -eu

sh hosts/c/build.sh dist/pair-survey pairs
printf '%s\n' quiet stiff echo fan hum hiss |
  xargs -n 1 -P 6 dist/pair-survey/pairs survey "${1-2040}"
