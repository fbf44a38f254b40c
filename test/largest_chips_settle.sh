#!/bin/sh
# Runs the built program, $PROGRAM, on the largest chips. Each search has to settle on the secret.
set -eu

for shape in "57 6" "64 7" "64 8"; do
  for leak in 5 50 90; do
    for seed in 1 2 3 4 5; do
      "$PROGRAM" --data-bits "${shape% *}" --check-bits "${shape#* }" --leak $leak --seed $seed > out \
        && grep -qF "Code 1 (the chip's secret)" out \
        || { cat out; exit 1; }
    done
  done
done
