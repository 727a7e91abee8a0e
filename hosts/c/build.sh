#!/bin/sh
# Builds the library as firmware would, with no C library under it, and links one of its C callers.
#
#   build.sh FOLDER CALLER
set -eu

out=$1 caller=$2 here=hosts/c
shared="$here/chance.c $here/judge.c $here/rooms.c $here/tally.c $here/tones.c"
case $caller in
  pairs) sources="$shared $here/course.c" ;;
  practice) sources=$shared ;;
  trials) sources="$shared $here/trials/*.c" ;;
  *) sources= ;;
esac

stet build --lib c oud.stet --freestanding -o "$out/c"
cc -O2 -ffreestanding -c "$out/c/oud_rt.c" -o "$out/oud_rt.o"
cc -O3 -Wall -Wextra -Werror -iquote "$out/c" "$here/$caller.c" $here/synth.c $sources \
  "$out/oud_rt.o" "$out/c/liboud.a" -lm -o "$out/$caller"
