#!/bin/bash
# A motif can come from a pipe, unless there's to be a recipe.
set -e
printf 'P3 1 1 255\n255 0 0\n' > red.ppm
printf 'P3 1 1 255\n0 0 255\n' > blue.ppm
mkdir out

# Takes the motif that should be named, and then the arguments.
expect_refusal() {
  status=0
  timeout 20 "$PROGRAM" "${@:2}" --recipe > report.txt 2> error.txt || status=$?
  test $status = 2
  grep -F "$1" error.txt | grep "can't go in a recipe"
  test ! -s report.txt
  test -z "$(ls -A out)"
}

expect_refusal /dev/fd/ 5 4 <(cat red.ppm) out/o.png
expect_refusal /dev/stdin 5 4 /dev/stdin out/o.png < red.ppm
cat blue.ppm | expect_refusal /dev/stdin 5 4 red.ppm out/o.png --next /dev/stdin --size 100
expect_refusal /dev/fd/3 5 4 /dev/fd/3 out/o.png 3< red.ppm
expect_refusal /proc/self/cwd/red.ppm 5 4 /proc/self/cwd/red.ppm out/o.png

# It's refused even where the recipe would leave it out, as the same file as the first.
expect_refusal /dev/stdin 5 4 red.ppm out/o.png --next /dev/stdin < red.ppm

# Nobody writes to this pipe, so a run that read it would wait.
mkfifo pipe.ppm
ln -s pipe.ppm link.ppm
for motif in pipe.ppm link.ppm /dev/null /dev/zero; do
  expect_refusal $motif 5 4 $motif out/o.png
  expect_refusal $motif 5 4 absent.ppm out/o.png --next $motif
done

# Names that only look like those are allowed.
mkdir -p dev/fd proc
for motif in dev/stdin dev/fd/3 proc/red.ppm; do
  cp red.ppm $motif
  "$PROGRAM" 5 4 $motif o.png --size 1 --recipe | grep -x "Recipe: tilings 5 4 $motif --size 1"
done

report=$(cat blue.ppm | "$PROGRAM" 5 4 red.ppm piped.png --next /dev/stdin --size 100)
test "$report" = "Painted 100 x 100 pixels, of which 0 reached the limit of 1,000 reflections."
"$PROGRAM" 5 4 red.ppm named.png --next blue.ppm --size 100
cmp named.png piped.png
