#!/bin/sh
# Builds the library as firmware would, with no C library under it, and links one of its C callers.
#
#   build.sh FOLDER CALLER [OTHER_SOURCE]
set -eu

out=$1
stet build --lib c oud.stet --freestanding -o "$out/c"
cc -O2 -ffreestanding -c "$out/c/oud_rt.c" -o "$out/oud_rt.o"
cc -O3 -Wall -Wextra -Werror -iquote "$out/c" "hosts/c/$2.c" hosts/c/synth.c ${3-} \
  "$out/oud_rt.o" "$out/c/liboud.a" -lm -o "$out/$2"
