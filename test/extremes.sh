#!/bin/sh
# Paints the largest motif with the largest counts. With no limit to speak of, every sample lands.
set -e

{ printf 'P6 1024 1024 255\n'; yes abcdef | head -c $((3 * 1024 * 1024)); } > motif.ppm
for counts in "1000 1000" "1000 3" "3 1000"; do
  "$PROGRAM" $counts motif.ppm out.png --size 200 --limit 1000000 > report.txt
  grep "of which 0 reached" report.txt
done

# So it does with as many of them as can take turns.
next="--next motif.ppm"
"$PROGRAM" 1000 1000 motif.ppm once.png --size 40 --limit 1000000
"$PROGRAM" 1000 1000 motif.ppm eight.png --size 40 --limit 1000000 \
  $next $next $next $next $next $next $next
cmp once.png eight.png
