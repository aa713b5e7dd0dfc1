#!/bin/sh
# Paints the largest picture, which takes about 7 minutes on 4 cores. Run it in an empty folder,
# with the built program's path in PROGRAM.
set -e

"$PROGRAM" 8 8 "$(dirname "$0")/../motifs/flower.ppm" largest.png --size 100000 > report.txt
grep "Painted 100000 x 100000 pixels, of which 0 reached" report.txt
test "$(tail -c 8 largest.png | head -c 4)" = IEND
