# Notes

## Open questions about the spec
- **How does a rectangular motif decorate a triangle?** All of it is used: its bottom edge is
  pinched to a point. The other choice is to cut it along a diagonal and drop half.
- **When has a pixel with several samples reached the limit?** As soon as one of its samples has.
  The whole pixel then takes the average color, so that every counted pixel has just that color.

## Rules that must always hold
1. I get exactly the same bytes whatever strip height I ask for.
2. Every combination that can't tile the hyperbolic plane is refused, and I'm told why. No
   combination that can is called impossible.
3. The picture is the tiling that I asked for, right out to the rim.
4. The shortcuts only save time. They never change a pixel.
5. A pixel that reaches the reflection limit has the motif's average color, and is counted once.
6. A damaged motif is refused, and never crashes the program.
7. A run that fails leaves my old picture as it was, and no run overwrites my motif.
8. No more rows than the strip height are in memory at a time.
9. The arithmetic never overflows, for any counts and size that are accepted.

## Other rules that a user would notice
- The disk just fits the picture, on white. One polygon is centered, with a side at the top.
- A pixel is the mean of 2 x 2 samples, of 4 x 4 where a triangle covers fewer than about 1024
  pixels, and of 8 x 8 where it covers fewer than about 64.
- Colors are averaged as they're stored, with no correction for gamma.
- A motif's pixels aren't smoothed, so a small motif looks blocky in the largest tiles.
- A motif's file can be up to 100 MB, so that a poster given in its place isn't read into memory.
- Nothing may follow a binary (P6) motif's pixels but one newline. Even that is refused if their
  first byte is a blank, since the file then looks just like one whose header is a byte too long.
- A sample may take exactly as many reflections as the limit. Those in lines count too, so polygons
  with hundreds of sides need a higher `--limit`, and are much slower to paint.
- A `--limit` above a trillion counts as a trillion, which is far more than any sample needs.
- The limits on the counts, the size and the motif are what the fixed-point arithmetic can hold.
- The exit code is 2 if the request is refused, and 1 if the picture can't be saved.
- If the report can't be printed, it goes to standard error. The picture is saved, so the exit code
  is still 0.
- A run that's interrupted leaves a hidden file beside the picture. The next run that saves that
  picture removes it.
