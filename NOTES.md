# Notes

## Open questions about the spec
None.

## Rules that must always hold
1. I get exactly the same bytes whatever strip height I ask for, with one motif or several.
2. Every combination that can't tile the hyperbolic plane is refused, and I'm told why. No
   combination that can is called impossible.
3. The picture is the tiling that I asked for, right out to the rim.
4. The shortcuts only save time. They never change a pixel, with one motif or several.
5. A pixel that reaches the reflection limit has the mean of the motifs' average colors, and is
   counted once. The same pixels reach it however many motifs there are.
6. A damaged motif is refused, and never crashes the program.
7. No run overwrites any of my motifs. A run that fails leaves my old picture as it was, with one
   exception and no other: if the disk fails just after the new picture has taken the old one's
   name, the run fails with the whole new picture in its place.
8. No more rows than the strip height are in memory at a time.
9. The arithmetic never overflows, for any counts and size that are accepted.
10. Around every corner, right out to the rim, the motifs come in the order that I gave. Up to
    eight, a number of motifs is refused exactly when that can't be done.
11. One motif, given any number of times that fits, makes exactly the same bytes as giving it once.
12. Pasting a picture's recipe into a shell, in the same folder and with a picture's name added,
    paints the same pixels. That takes the same motifs, unchanged, since a recipe has only their
    names. README.md gives the one kind of name that gets past the check for this.
13. Without `--recipe`, a picture and its report have no recipe. With it, the picture holds exactly
    the line that's printed, and nothing else in the file changes.
14. Cleaning up never harms a run that's still going, or removes another picture's hidden files.

## Other rules that a user would notice
The owner has decided these:
- All of a rectangular motif is used. Its bottom edge is pinched to a point.
- A pixel reaches the limit as soon as one of its samples does, and all of it takes the average.
- A text (P3) motif needn't end with a blank, so one that's cut inside its very last number isn't
  refused.
- Posters with hundreds of sides stay slow, since a faster way would change some pixels. At
  `--size 14400` on 4 cores, `100 3` takes 0.3 seconds, `300 3` takes 5, and `1000 1000` takes 90.
- Ctrl-C doesn't clean up. It leaves a hidden file beside the picture, of up to 30 GB. Saving that
  picture removes all that stopped runs left for it, however many overlapped.
- No backup of the old picture is kept while the new one is saved, hence rule 7's exception.
- Hidden names like `.poster.ppm.8559f87e1250d8e7.saving~` are the program's own. Saving a picture
  removes any such file of its own that no run is using, even one that was just given as a motif.
- `--strip-height` stays out of a recipe.
- So does `--next`, when every motif is the same file. A link or another spelling is the same file,
  and a copy isn't.
- A recipe has only names, and doesn't notice an edited motif.
- The name given as the picture is replaced without asking, unless it's one of that run's motifs.

With several motifs:
- A sample that's exactly on a side may take either polygon's motif.
- At the limit, each motif's average is rounded first, and counts equally whatever its size. In
  their mean, a half rounds up.
- The counts are judged first, then the number of motifs, and then the files in the order given.
- A number of motifs that doesn't fit is told the first rule that it breaks: at most eight, dividing
  the polygons at a corner, and even sides. The message ends with the numbers that do fit.
- A file that's named twice counts twice, and is read twice, so it can't be a pipe.
- A motif that's missing, damaged or would be replaced by the picture is refused by name.
- A 14,400-pixel poster with three motifs like the flower takes no more than about three times as
  long as with one.

With `--recipe`:
- The motifs' names are judged after the counts and the number of motifs, and before any file is
  read. So is whether each is a pipe or a device, and then whether they're all one file. Both refuse
  a name that can't be looked up.
- A link to a pipe or a device counts as one, and a socket counts as a pipe.
- The picture's name isn't in the recipe, so it can have any characters.
- The control characters are Unicode's: U+0000 to U+001F, and U+007F to U+009F.
- The `./` before a name that starts with `-` goes inside its quotes, if it has any.
- A `--limit` above a trillion is recorded as it was given.
- If the report goes to standard error, so does the recipe. There a text direction mark in a name is
  escaped, as in any message, but the picture has the exact line.

The rest:
- The disk just fits the picture, on white. One polygon is centered, with a side at the top.
- A pixel is the mean of 2 x 2 samples, or of 4 x 4 if either of two areas is under 1024 pixels, or
  of 8 x 8 if either is under 64. Both take pi as 22/7.
  - One is the disk's area divided by twice the sides, which is the same for every pixel. It's never
    under 1024 in a picture over 1,614 pixels wide.
  - The other is about what a triangle would cover if all of it were drawn at the scale of that
    pixel's center. That's near the truth for a small triangle, but far too much for a long one.
- Colors are averaged as they're stored, with no correction for gamma.
- A motif's pixels aren't smoothed, so a small motif looks blocky in the largest tiles.
- A motif's file can be up to 100 MB, so that a poster given in its place isn't read into memory.
- Nothing may follow a binary (P6) motif's pixels but one newline. Even that is refused if their
  first byte is a blank, since the file then looks just like one whose header is a byte too long.
- A sample may take exactly as many reflections as the limit. Those in lines count too, so counts
  in the hundreds can need a higher `--limit`, and are much slower to paint.
- At 14,400 or 43,200 pixels, no limit takes more than about five times as long as the default.
- A `--limit` above a trillion counts as a trillion, which is far more than any sample needs. One
  above 2^56 is refused.
- The limits on the counts, the size and the motif are what the fixed-point arithmetic can hold.
- Hidden files are removed just before a picture is painted, and again once it's saved. A request
  that's refused removes none. If the picture is a link, they're beside the file that it leads to.
- A hidden file stays, without a word, if its folder can't be listed, or it can't be opened for
  writing or locked. That never fails a run. A run is known to be going by its lock, so machines
  that save one picture at once need a disk that shares their locks.
- The exit code is 2 if the request is refused, and 1 if the picture can't be saved.
- If the report can't be printed, it goes to standard error. The picture is saved, so the exit code
  is still 0.
