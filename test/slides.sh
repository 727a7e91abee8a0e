#!/bin/sh
# Plays the random takes in which a note slides over ringing strings.
exec sh hosts/c/trials.sh dist/slides slide finger stiff-slide echo-slide fan-slide
