#!/bin/bash
# A motif can come from a pipe, unless there's to be a recipe.
set -e
printf 'P3 1 1 255\n255 0 0\n' > red.ppm
printf 'P3 1 1 255\n0 0 255\n' > blue.ppm
mkdir out

# Takes the motif that should be named, and then the arguments.
expect_refusal() {
  status=0
  timeout 20 "$PROGRAM" "${@:2}" --recipe > report.txt 2> error.txt || status=$?
  test $status = 2
  grep -F "$1" error.txt | grep "can't go in a recipe"
  test ! -s report.txt
  test -z "$(ls -A out)"
}

expect_refusal /dev/fd/ 5 4 <(cat red.ppm) out/o.png
expect_refusal /dev/stdin 5 4 /dev/stdin out/o.png < red.ppm
cat blue.ppm | expect_refusal /dev/stdin 5 4 red.ppm out/o.png --next /dev/stdin --size 100

report=$(cat blue.ppm | "$PROGRAM" 5 4 red.ppm piped.png --next /dev/stdin --size 100)
test "$report" = "Painted 100 x 100 pixels, of which 0 reached the limit of 1,000 reflections."
"$PROGRAM" 5 4 red.ppm named.png --next blue.ppm --size 100
cmp named.png piped.png
