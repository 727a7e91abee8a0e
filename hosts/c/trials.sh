#!/bin/sh
# Builds trials.c in a folder, and plays some of its groups side by side.
#
#   trials.sh FOLDER GROUP...
set -eu

out=$1
shift
sh hosts/c/build.sh "$out" trials

running=
for group; do
  "$out/trials" "$group" &
  running="$running $!"
done

status=0
for process in $running; do wait "$process" || status=1; done
exit $status
