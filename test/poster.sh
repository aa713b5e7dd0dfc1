#!/bin/sh
# Paints a poster that's 3 feet wide at 300 pixels to the inch.
set -e

report=$("$PROGRAM" 5 4 "$(dirname "$0")/../motifs/flower.ppm" poster.png --size 10800)
test "$report" = "Painted 10800 x 10800 pixels, of which 0 reached the limit of 1,000 reflections."
test "$(tail -c 8 poster.png | head -c 4)" = IEND
