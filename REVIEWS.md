# Reviews

## 2027-01-09, second review, of commit 542f122
Two bugs, both at unusual settings, and no lost data. No code has changed since the review below,
so its bug and its questions still stand.

### Bug 1: polygons with many sides get fewer samples than NOTES.md says, and show moire
    printf 'P3 2 1 255 0 0 0 255 255 255\n' > stripes.ppm
    tilings 500 3 stripes.ppm a.ppm --size 200
    tilings 300 3 stripes.ppm b.ppm --size 500

- **The right answer:** NOTES.md gives a pixel 4 x 4 samples where a triangle covers fewer than about
  1024 pixels, and 8 x 8 under about 64. In a.ppm, the center polygon's 1000 equal triangles share a
  disk of 31,416 pixels, so each covers at most 31, and gets 8 x 8. That makes the pixel at column
  95, row 67 (from 0) a gray of 104. In b.ppm each covers at most 327, and gets 4 x 4.
- **What it did:** that pixel is pure white. Within half of a.ppm's radius, 544 pixels are pure
  black or white, and with 8 x 8 samples none would be. In b.ppm, all 49,080 pixels there are
  exactly those of 2 x 2 samples, and 3,460 are off by 64 or more.
- `300 3` with the flower at `--size 500` shows rings and crosses that aren't in the tiling.
  `50 50` at 150 and `1000 3` at 1000 also get only 2 x 2. I saw it only in pictures of that size
  or less.

### Bug 2: a low `--limit` turns seconds into minutes
    tilings 7 3 flower.ppm poster.png --size 100000 --limit 10

- **The right answer:** seconds, as without `--limit`. A lower limit allows fewer reflections, and
  over half of this disk comes out as one flat color. README.md and NOTES.md warn of low strips and
  of counts in the hundreds, but not of this.
- **What it did:** it took 266 seconds on 4 cores, in place of 2.4, and `--limit 20` took 186.
  At `--size 43200`, which is 6 feet at 600 to the inch, `--limit 10` took 39 seconds in place of
  0.6. At 14,400 it took 4.6 in place of 0.15.

### Tried, with no bug found
- **Rule 4, exactly,** against a copy of the plain painter in C that rounds the same way, so samples
  on an edge count too. Not one of 1.4 billion pixels differed, nor any whole picture's count at the
  limit. That's 1,100 random requests, four whole posters with 1024-pixel motifs of noise, and
  spaced rows of 13 more, up to `1000 1000` and up to 100,000 pixels.
- **Large files.** A 4.8 GB PPM has the same pixels as its PNG. libpng read all of those PNGs, one of
  nearly 4 GB, and Go's reader took four more. 1 to 256 cores give the same bytes.
- **Failing system calls,** in 280 runs under strace: a full disk, a bad write, sync or rename, no
  locks and no threads. The picture was always the old one or the whole new one.
- **Permissions:** a read-only picture or folder, a folder that can be written but not listed, and
  a motif that can't be read. A private picture stays private, and a link to it stays a link.
- **Odd requests:** repeated options, numbers like `1,000` and `+50`, a picture's name of 255 bytes,
  a slow pipe as the motif, 115 color depths, and recipes for motifs named `--`, `#x.ppm` or `help`.
- **Time and memory.** Three motifs took at most 1.4 times as long as one, in seven tilings. Eight of
  the largest motifs took 76 MB. `3 1000` at 100,000 pixels took 28 seconds.

## 2027-01-09, of commit 3bda3e4
One small bug, and no wrong picture.

### Bug: a stopped run's hidden file stays if another run was saving the same picture
Start a slow poster, start it again under the same name while the first is still going, and stop
the second with Ctrl-C:

    tilings 300 3 flower.ppm poster.ppm --size 14400 &
    sleep 0.3; timeout -s INT 2 tilings 300 3 star.ppm poster.ppm --size 14400; wait
    tilings 5 4 flower.ppm poster.ppm --size 100
    ls -lA

- **The right answer:** no hidden file is left. NOTES.md says that Ctrl-C leaves one, "and the next
  run that saves that picture removes it". The owner accepted Ctrl-C's leftovers on those terms.
- **What it did:** `.poster.ppm.f675fa3f71bb6031-2.saving~` stayed, with 315 MB in it, and nothing
  said so. In another try it outlasted three more saves. It also stays if both runs are stopped, and
  at the largest size it could hold 30 GB. The picture is right, and a lone run's file is removed.

### For the owner to decide
The notes or README.md allow for each of these, but they could hurt.
- **A recipe can paint another picture, with no warning.** Paint with `--recipe`, change the motif's
  file, and paste the recipe. The report is the same and the pixels aren't. Someone who is trying
  dozens of pictures may well edit a motif in between. Should a picture be able to show that?
- **A recipe for a piped motif is no use.** `tilings 5 4 <(cat flower.ppm) o.png --recipe` succeeds,
  and records `/dev/fd/63`. Pasting that is refused, and nothing tells which motif it was. This is
  NOTES.md's third question.
- **Forgetting the picture's name can replace a motif.** Rule 7 only guards the motifs of that run.
  `tilings 8 3 a.ppm --next b.ppm --next c.ppm d.ppm` saves over d.ppm without asking, though the
  user may have meant it as one more motif.

### Tried, with no bug found
- **Pixels,** against a new model in 128-bit floats: 1,400 random requests and 4.9 million pixels,
  with counts up to 1000, one to eight motifs, and limits from 0 up. Also the rim at 3,000 pixels for
  the largest counts, and at 30,000 for `8 8`. They differ only where a sample lies on an edge.
- **Files.** In 4,100 random requests, a PPM and a PNG with another strip height had the same pixels
  and report. 34 pictures had the same bytes under valgrind, which has no AVX-512.
- **Recipes.** 310 with odd names gave the same bytes when pasted into sh, bash and interactive bash.
  A picture with a recipe works as a motif.
- **Motifs:** comments, CR LF, 16 bits, pixels that look like a header, two pictures in one file, a
  binary one cut at every byte, 3,000 random mutations, and one replaced during a run.
- **Saving:** onto a motif by links, `..` and standard input; onto a folder, a pipe and a broken
  link; four runs at once; a kill; a limit on file size; and a full or closed standard output.
- **Edges and time:** all flat and spherical counts, and the ends of each option's range. At 14,400
  pixels, no run with under 100 sides took 4 seconds. `7 3` at 100,000 took 2 seconds and 48 MB.
