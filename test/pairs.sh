#!/bin/sh
# Plays the random pairs of strings, in six rooms side by side.
set -eu

sh hosts/c/build.sh dist/pairs pairs
printf '%s\n' quiet stiff echo fan hum hiss | xargs -n 1 -P 6 dist/pairs/pairs
