# Notes

## Open questions about the spec
None.

## Rules that must always hold
1. I get exactly the same bytes whatever strip height I ask for, with one motif or several.
2. Every combination that can't tile the hyperbolic plane is refused, and I'm told why. No
   combination that can is called impossible.
3. The picture is the tiling that I asked for, right out to the rim.
4. The shortcuts only save time. They never change a pixel, with one motif or several.
5. A pixel that reaches the reflection limit has the mean of the motifs' average colors, and is
   counted once. The same pixels reach it however many motifs there are.
6. A damaged motif is refused, and never crashes the program.
7. No run overwrites any of my motifs. A run that fails leaves my old picture as it was, with one
   exception and no other: no backup is kept, so if the disk fails just after the new picture has
   taken the old one's name, the run fails with the whole new picture in its place.
8. No more rows than the strip height are in memory at a time.
9. The arithmetic never overflows, for any counts and size that are accepted.
10. Around every corner, right out to the rim, the motifs come in the order that I gave. Up to
    eight, a number of motifs is refused exactly when that can't be done.
11. One motif, given any number of times that fits, makes exactly the same bytes as giving it once.
12. Pasting a picture's recipe into a shell, in the same folder and with a picture's name added,
    paints the same pixels if the motifs are unchanged. README.md gives the one kind of name that
    gets past the check for this.
13. Without `--recipe`, a picture and its report have no recipe. With it, the picture holds exactly
    the line that's printed, and nothing else in the file changes.
14. Cleaning up never harms a run that's still going, or removes another picture's hidden files.
15. The program reads only my motifs, and lists only the picture's folder.

## Other rules that a user would notice
Those marked "decided" are the owner's decisions.

The picture:
- The disk just fits the picture, on white. One polygon is centered, with a side at the top.
- A pixel is the mean of 2 x 2 samples, or of 4 x 4 if either of two areas is under 1024 pixels, or
  of 8 x 8 if either is under 64. Both take pi as 22/7.
  - One is the disk's area divided by twice the sides, which is the same for every pixel. It's never
    under 1024 in a picture over 1,614 pixels wide.
  - The other is about what a triangle would cover if all of it were drawn at the scale of that
    pixel's center. That's near the truth for a small triangle, but far too much for a long one.
- Colors are averaged as they're stored, with no correction for gamma.
- A motif's pixels aren't smoothed, so a small motif looks blocky in the largest polygons.
- With several motifs, a sample that's exactly on a side may take either polygon's motif.

The reflection limit:
- A sample may take exactly as many reflections as the limit, and those in lines count too. A pixel
  reaches the limit as soon as one of its samples needs more, and all of it takes the average
  (decided).
- Each motif's average is rounded first, and counts equally whatever its size. In their mean, a half
  rounds up.
- A `--limit` above a trillion counts as a trillion, which is far more than any sample needs, though
  a recipe records it as it was given. One above 2^56 is refused.

A motif's file:
- It can be up to 100 MB, so that a poster given in its place isn't read into memory.
- Nothing may follow a binary (P6) motif's pixels but one newline. Even that is refused if their
  first byte is a blank, since the file then looks just like one whose header is a byte too long.
- A text (P3) motif needn't end with a blank, so one that's cut inside its very last number isn't
  refused (decided).
- A file that's named twice is read twice, so it can't be a pipe.

Refusals:
- A request is told the first fault that's found, in this order:
  1. The counts.
  2. The number of motifs: at most eight, dividing the polygons at a corner, and then even sides.
  3. With `--recipe`, each motif's name and kind of file, and then whether they're all one file.
     Both refuse a name that can't be looked up.
  4. Each motif's file, in the order given.
  5. The ending of the picture's name, and then whether the picture would replace a motif.
- A motif that's missing, damaged or would be replaced by the picture is refused by name.
- For a recipe, a link to a pipe or a device counts as one, and a socket counts as a pipe. The
  control characters are Unicode's: U+0000 to U+001F, and U+007F to U+009F. The picture's own name
  can have any characters.

The report:
- If it can't be printed, it goes to standard error, with any recipe. The picture is saved, so the
  exit code is still 0. A text direction mark in a name is escaped there, as in any message, but the
  picture has the exact line.
- In a recipe, the `./` before a name that starts with `-` goes inside its quotes, if it has any.

Hidden files:
- Names like `.poster.ppm.8559f87e1250d8e7.saving~` are the program's own, and Ctrl-C leaves such a
  file of up to 30 GB. A run removes all of its picture's that no run is using, even one that was
  just given as a motif (decided). It does so just before it paints and again once it has saved, so
  a request that's refused removes none. If the picture is a link, they're beside the file that it
  leads to. One stays, without a word and without failing the run, if its folder can't be listed, or
  it can't be opened for writing or locked. A run is known to be going by its lock, so machines that
  save one picture at once need a disk that shares their locks.

Speed:
- At 14,400 or 43,200 pixels, no limit takes more than about five times as long as the default.
- A 14,400-pixel poster with three motifs like the flower takes no more than about three times as
  long as with one.
