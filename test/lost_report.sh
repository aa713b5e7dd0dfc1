#!/bin/sh
# The picture has been replaced by the time that its report is printed. So the run hasn't failed if
# the report can't be, and the count goes to standard error.
set -e
motif="$(dirname "$0")/../motifs/flower.ppm"

report=$("$PROGRAM" 7 3 "$motif" expected.png --size 20 --limit 6)
echo "old poster" > poster.png
"$PROGRAM" 7 3 "$motif" poster.png --size 20 --limit 6 > /dev/full 2> error.txt
cmp expected.png poster.png
grep -F "$report" error.txt

# So does the recipe.
"$PROGRAM" 7 3 "$motif" expected.png --size 20 --recipe > report.txt
"$PROGRAM" 7 3 "$motif" poster.png --size 20 --recipe > /dev/full 2> error.txt
cmp expected.png poster.png
head -n 2 error.txt | cmp report.txt -
