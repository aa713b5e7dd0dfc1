#!/bin/sh
# A poster that's given as the motif by mistake is refused without being read into memory.
set -e
header='P6\n10000 10000\n255\n'
reason="it's over 100 MB, which is far more than 1024 x 1024 pixels need"

# The program has to stop reading a pipe before its end.
status=0
{ printf "$header"; head -c 300000000 /dev/zero && touch read_it_all; } |
  "$PROGRAM" 7 3 /dev/stdin out.png 2> error.txt || status=$?
test ! -e read_it_all
test "$status $(cat error.txt)" = "2 tilings: can't use /dev/stdin as a motif: $reason"

printf "$header" > poster.ppm
truncate -s +300000000 poster.ppm
status=0
"$PROGRAM" 7 3 poster.ppm out.png 2> error.txt || status=$?
test "$status $(cat error.txt)" = "2 tilings: can't use poster.ppm as a motif: $reason"
rm poster.ppm

# The largest motif still fits in its longest form, with a line for each value.
printf 'P3\r\n1024 1024\r\n65535\r\n' > motif.ppm
yes "$(printf '65535\r')" | head -n $((3 * 1024 * 1024)) >> motif.ppm
"$PROGRAM" 7 3 motif.ppm out.png --size 10
