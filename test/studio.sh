#!/bin/sh
# Plays the random takes that have a quiet, dry room and supple strings.
exec sh hosts/c/trials.sh dist/studio basic thin tremolo odd once-deep
