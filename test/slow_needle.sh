#!/bin/sh
# Plays the random takes that are read with the slow needle.
exec sh hosts/c/trials.sh dist/slow-needle middle slow-note slow-slide
