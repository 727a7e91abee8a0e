#!/bin/sh
# Checks that README.md's first example is hosts/c/example.c, and that it runs as shown.
set -eu

first_block() {
  awk -v start='```'"$1" 'on && /^```/ { exit } on; $0 == start { on = 1 }' README.md
}

first_block c | diff - hosts/c/example.c

# The scripts run side by side, so this one builds in a folder of its own.
printed=$(first_block sh | sed 's|dist/|dist/readme/|g' | sh -e)
test "$(printf '%s\n' "$printed" | tail -n 1)" = "$(first_block text)"
