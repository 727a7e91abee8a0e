#!/bin/sh
# Plays the random takes that have stiff strings or an echo.
exec sh hosts/c/trials.sh dist/rooms stiff echo
