#!/bin/sh
# Paints the largest motif with the largest counts. With no limit to speak of, every sample lands.
set -e

{ printf 'P6 1024 1024 255\n'; yes abcdef | head -c $((3 * 1024 * 1024)); } > motif.ppm
for counts in "1000 1000" "1000 3" "3 1000"; do
  "$PROGRAM" $counts motif.ppm out.png --size 200 --limit 1000000 > report.txt
  grep "of which 0 reached" report.txt
done
