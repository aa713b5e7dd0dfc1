#!/bin/sh
# Tries several motifs on real files.
set -e
cp "$(dirname "$0")/../motifs/flower.ppm" "$(dirname "$0")/../motifs/star.ppm" .

# One motif makes the same picture and report however many times it's given.
"$PROGRAM" 8 3 flower.ppm once.png --size 2999 --limit 30 > once.txt
"$PROGRAM" 8 3 flower.ppm thrice.png --size 2999 --limit 30 --next flower.ppm --next flower.ppm \
  > thrice.txt
cmp once.png thrice.png
cmp once.txt thrice.txt

# Different motifs have that report too, and the same bytes for any strip height.
for height in 256 7; do
  "$PROGRAM" 8 3 flower.ppm $height.png --size 2999 --limit 30 --next star.ppm --next star.ppm \
    --strip-height $height > report.txt
  cmp once.txt report.txt
done
cmp 256.png 7.png

# A link doesn't hide that the picture is one of the motifs.
cp star.ppm kept.ppm
ln star.ppm hard.ppm
ln -s star.ppm soft.ppm
for picture in star.ppm hard.ppm soft.ppm; do
  status=0
  "$PROGRAM" 5 4 flower.ppm $picture --next star.ppm 2> error.txt || status=$?
  test $status = 2
  grep "the picture would replace the motif star.ppm" error.txt
  cmp kept.ppm $picture
done
