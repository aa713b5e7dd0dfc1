# Notes

## Open questions about the spec
- **How does a rectangular motif decorate a triangle?** All of it is used: its bottom edge is
  pinched to a point. The other choice is to cut it along a diagonal and drop half.
- **When has a pixel with several samples reached the limit?** As soon as one of its samples has.
  The whole pixel then takes the average color, so that every counted pixel has just that color.
- **Must a text (P3) motif end with a blank?** Not now, since one that's typed by hand often
  doesn't. So a file that's cut inside its very last number isn't refused, and its last pixel has
  too little blue. Asking for a final newline would catch that, but refuse the hand-typed ones.
- **Are posters with hundreds of sides wanted?** At `--size 14400` on 4 cores, `100 3` takes 0.3
  seconds, `300 3` takes 5, and `1000 1000` takes 90. Turning a point past many spokes in one
  step should help, but it rounds differently, so it would change some pixels.
- **Should Ctrl-C clean up?** Now it leaves what was painted in a hidden file, which for the largest
  PPM can be 30 GB, until that picture is saved again. The other choice is to catch the signal.
- **What if the disk fails just after the new picture has taken the old one's name?** The run fails,
  since the picture might not survive a power cut, but the old one is gone. That is the one
  exception to rule 7. The other choice is to keep a backup of the old picture until then.

## Rules that must always hold
1. I get exactly the same bytes whatever strip height I ask for.
2. Every combination that can't tile the hyperbolic plane is refused, and I'm told why. No
   combination that can is called impossible.
3. The picture is the tiling that I asked for, right out to the rim.
4. The shortcuts only save time. They never change a pixel.
5. A pixel that reaches the reflection limit has the motif's average color, and is counted once.
6. A damaged motif is refused, and never crashes the program.
7. A run that fails leaves my old picture as it was, and no run overwrites my motif.
8. No more rows than the strip height are in memory at a time.
9. The arithmetic never overflows, for any counts and size that are accepted.

## Other rules that a user would notice
- The disk just fits the picture, on white. One polygon is centered, with a side at the top.
- A pixel is the mean of 2 x 2 samples, of 4 x 4 where a triangle covers fewer than about 1024
  pixels, and of 8 x 8 where it covers fewer than about 64.
- Colors are averaged as they're stored, with no correction for gamma.
- A motif's pixels aren't smoothed, so a small motif looks blocky in the largest tiles.
- A motif's file can be up to 100 MB, so that a poster given in its place isn't read into memory.
- Nothing may follow a binary (P6) motif's pixels but one newline. Even that is refused if their
  first byte is a blank, since the file then looks just like one whose header is a byte too long.
- A sample may take exactly as many reflections as the limit. Those in lines count too, so counts
  in the hundreds can need a higher `--limit`, and are much slower to paint.
- A `--limit` above a trillion counts as a trillion, which is far more than any sample needs. One
  above 2^56 is refused.
- The limits on the counts, the size and the motif are what the fixed-point arithmetic can hold.
- The exit code is 2 if the request is refused, and 1 if the picture can't be saved.
- If the report can't be printed, it goes to standard error. The picture is saved, so the exit code
  is still 0.
- A run that's interrupted leaves a hidden file beside the picture. The next run that saves that
  picture removes it.
