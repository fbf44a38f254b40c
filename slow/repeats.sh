#!/bin/sh
# Runs test/repeats.py on ten chips of each size, which takes a few minutes:
#     stet build && PROGRAM=tmp/main slow/repeats.sh
exec python3 -B "$(dirname "$0")/../test/repeats.py" 10
