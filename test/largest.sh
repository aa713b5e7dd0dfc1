#!/bin/sh
# Paints the largest picture. The checksum is of the file that the program gave before it was tuned.
set -e

"$PROGRAM" 8 8 "$(dirname "$0")/../motifs/flower.ppm" largest.png --size 100000 > report.txt
grep "Painted 100000 x 100000 pixels, of which 0 reached" report.txt
sha256sum largest.png | grep 2e51c62b2faf1d5e978f9787635fe6b045caa7c64424998bf9364591f008aa68
rm largest.png
