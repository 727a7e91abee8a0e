#!/bin/sh
# Plays the random takes that have stiff strings, an echo, a fan or hum.
exec sh hosts/c/trials.sh dist/rooms stiff echo fan hum
