# Reviews

## 2027-01-09, of commit 3bda3e4
One small bug, and no wrong picture.

### Bug: a stopped run's hidden file stays if another run was saving the same picture
Start a slow poster, start it again under the same name while the first is still going, and stop
the second with Ctrl-C:

    tilings 300 3 flower.ppm poster.ppm --size 14400 &
    sleep 0.3; timeout -s INT 2 tilings 300 3 star.ppm poster.ppm --size 14400; wait
    tilings 5 4 flower.ppm poster.ppm --size 100
    ls -lA

- **The right answer:** no hidden file is left. NOTES.md says that Ctrl-C leaves one, "and the next
  run that saves that picture removes it". The owner accepted Ctrl-C's leftovers on those terms.
- **What it did:** `.poster.ppm.f675fa3f71bb6031-2.saving~` stayed, with 315 MB in it, and nothing
  said so. In another try it outlasted three more saves. It also stays if both runs are stopped, and
  at the largest size it could hold 30 GB. The picture is right, and a lone run's file is removed.

### For the owner to decide
The notes or README.md allow for each of these, but they could hurt.
- **A recipe can paint another picture, with no warning.** Paint with `--recipe`, change the motif's
  file, and paste the recipe. The report is the same and the pixels aren't. Someone who is trying
  dozens of pictures may well edit a motif in between. Should a picture be able to show that?
- **A recipe for a piped motif is no use.** `tilings 5 4 <(cat flower.ppm) o.png --recipe` succeeds,
  and records `/dev/fd/63`. Pasting that is refused, and nothing tells which motif it was. This is
  NOTES.md's third question.
- **Forgetting the picture's name can replace a motif.** Rule 7 only guards the motifs of that run.
  `tilings 8 3 a.ppm --next b.ppm --next c.ppm d.ppm` saves over d.ppm without asking, though the
  user may have meant it as one more motif.

### Tried, with no bug found
- **Pixels,** against a new model in 128-bit floats: 1,400 random requests and 4.9 million pixels,
  with counts up to 1000, one to eight motifs, and limits from 0 up. Also the rim at 3,000 pixels for
  the largest counts, and at 30,000 for `8 8`. They differ only where a sample lies on an edge.
- **Files.** In 4,100 random requests, a PPM and a PNG with another strip height had the same pixels
  and report. 34 pictures had the same bytes under valgrind, which has no AVX-512.
- **Recipes.** 310 with odd names gave the same bytes when pasted into sh, bash and interactive bash.
  A picture with a recipe works as a motif.
- **Motifs:** comments, CR LF, 16 bits, pixels that look like a header, two pictures in one file, a
  binary one cut at every byte, 3,000 random mutations, and one replaced during a run.
- **Saving:** onto a motif by links, `..` and standard input; onto a folder, a pipe and a broken
  link; four runs at once; a kill; a limit on file size; and a full or closed standard output.
- **Edges and time:** all flat and spherical counts, and the ends of each option's range. At 14,400
  pixels, no run with under 100 sides took 4 seconds. `7 3` at 100,000 took 2 seconds and 48 MB.
