# Notes

## Open questions about the spec
- **How does a rectangular motif decorate a triangle?** All of it is used: its bottom edge is
  pinched to a point. The other choice is to cut it along a diagonal and drop half.
- **When has a pixel with several samples reached the limit?** As soon as one of its samples has.
  The whole pixel then takes the average color, so that every counted pixel has just that color.

## Rules that must always hold
1. I get exactly the same bytes whatever strip height I ask for.
2. Every combination that can't tile the hyperbolic plane is refused, and I'm told why. No
   combination that can is called impossible.
3. The picture is the tiling that I asked for, right out to the rim.
4. The shortcut only saves time. It never changes a pixel.
5. A pixel that reaches the reflection limit has the motif's average color, and is counted once.
6. A damaged motif is refused, and never crashes the program.
7. A run that fails leaves my old picture as it was, and no run overwrites my motif.
