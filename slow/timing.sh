#!/bin/sh
# Measures the times and sizes that README.md gives. Run it alone, from the project's top.
set -eu

sh hosts/c/build.sh dist/timing timing
dist/timing/timing
