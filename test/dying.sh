#!/bin/sh
# Plays the random takes in which a knock, a damped note or an echo dies away under a new note.
exec sh hosts/c/trials.sh dist/dying dying dying-hum lively wall
