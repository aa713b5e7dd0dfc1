#!/bin/sh
# Strips of any height give the same file and the same count, on one core or several.
set -e
motif="$(dirname "$0")/../motifs/flower.ppm"

for format in png ppm; do
  STET_CORES=1 "$PROGRAM" 7 3 "$motif" whole.$format --size 301 --limit 30 --strip-height 301 \
    > whole.txt
  for height in 1 2 7 13 37 63 300 302 9223372036854775807; do
    "$PROGRAM" 7 3 "$motif" strips.$format --size 301 --limit 30 --strip-height $height > strips.txt
    cmp whole.$format strips.$format
    cmp whole.txt strips.txt
  done
done
