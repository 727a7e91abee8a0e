#!/bin/sh
# Plays the random takes that have stiff strings, an echo or a fan.
exec sh hosts/c/trials.sh dist/rooms stiff echo fan
