#!/bin/sh
# Plays the long random sessions, in four rooms side by side.
set -eu

sh hosts/c/build.sh dist/practice practice
printf '%s\n' fan hum hiss quiet | xargs -n 1 -P 4 dist/practice/practice
