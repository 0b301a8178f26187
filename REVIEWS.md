# Reviews

## 2027-01-07, at f506963

**No bug was found.**

### For the owner to decide

Each of these follows the rules as they're written, but could waste a print or a run. The worst is first. The inputs are changes to examples/body-centered.json, with just its `even` thickness.

1. **Should a sample be READY when pruning has taken most of it?** With `"prune": true`, take a cone with `bottom_diameter` 8, `top_diameter` 160 and `height` 24. Pruning takes 2,848 of its 3,247 struts, and leaves it 24 mm across, where 80 were asked for. It's READY and is placed on the plate, since lost width doesn't count. Only the sheet's table gives the loss.
2. **Should a stump be READY when the sample is about one cell high?** *Short* needs the loss of a whole cell's height, which such a sample hasn't got to lose. The re-entrant cell below loses 125 of its 150 struts, leaving 25 separate pegs that are 2 mm high, where 6 were asked for. It's READY and is placed. With a `height` of 16, the same pegs are short, and without `prune` it's NOT READY. This bears on the open question in NOTES.md.

       "prune": true, "min_angle_degrees": 25,
       "cell": {"size": [8, 8, 12],
         "points": {"a": [0, 0, 0], "b": [0, 0, 4], "c": [8, 0, 4], "d": [4, 0, 2],
                    "e": [4, 0, 10], "f": [0, 0, 8], "g": [8, 0, 8], "h": [0, 0, 12]},
         "struts": [["a", "b"], ["b", "d"], ["c", "d"], ["d", "e"], ["e", "f"], ["e", "g"], ["g", "h"]]},
       "shapes": {"slab": {"type": "box", "width": 32, "depth": 32, "height": 12}}

3. **Should the limit allow for struts that are split many times?** Take a cell of 10 x 10 x 10 steps that lists 300 struts, one right through it along each grid line. A box of 120 x 120 x 110 counts as 475,200, but has 4,833,950 struts and takes 1.5 GB. In proportion, it would take about 15 GB at the limit, which I didn't run.
4. **Should the sheet say that its weight leaves out the balls?** Only README.md does. Taking them as spheres, they add 0.1% to the example's cube, but 11% to a pruned cylinder with `diameter` 24 and `height` 16, in struts of 2 mm.
5. **Is cutting fast enough on a very fine grid?** A pointed cone of 2 mm cells, 200 mm wide and high, takes 32 seconds on a grid of 0.001 mm. It takes 4 with `drop`, or on a grid of 0.25 mm.

Three gaps that the owner has already accepted behave as described: a waist between points, struts that cross between grid points, and height that's lost to trimming. By the last, a 50 mm cone that's about one cell wide can be READY as a single peg of 2.5 mm.

### What was tried

- About 5,000 random designs of six samples each, against a model written for this review. They had cells of up to 8 steps, shapes of up to 16, both trims and a plate, and 3,800 of their shapes lost struts to pruning. The points, struts, diameters, faults, counts, verdicts, positions and each drawing's number of struts all agreed. The 23 given cases print and exit as they should.
- About 10,000 of their STL files, which were all closed and over their footprints. Two solids sometimes share an edge. At printable sizes, that was seen only on the plate's surface, with struts several grid steps thick.
- Ten volumes of body-centered, octet and plain post lattices, which were within 0.3% of a separate measurement.
- About 60 odd designs: repeated names, wrong types, numbers and plates at their edges, control characters, very long names, a byte order mark, and files that were empty, cut short or doubled.
- Output folders that were links, in use, inside another family or filled during the run, as well as a kill and a rerun, and two runs at once. Nothing was lost or mixed.
- A pruned cylinder at the limit (19 seconds, 2.8 GB), one step over it, and at the plate's limit (3 seconds). Also 3,000 samples in a family (28 seconds), 1,334 layers, and 58,000 long pins. Times are for a release build.

## 2027-01-07, a second review, at 3562581

**One small bug was found.** The inputs are changes to examples/body-centered.json, with just its `even` thickness.

### Bug: a tall cell's weight is off by over 1%, where NOTES.md says about 0.2%

    "cell": {"size": [4, 4, 100],
      "points": {"a": [0, 0, 0], "b": [4, 0, 0], "c": [4, 4, 0], "d": [0, 4, 0],
                 "e": [0, 0, 100], "f": [4, 0, 100], "g": [4, 4, 100], "h": [0, 4, 100]},
      "struts": [["a", "g"], ["b", "h"], ["c", "e"], ["d", "f"], ["a", "e"]]},
    "shapes": {"block": {"type": "box", "width": 88, "depth": 88, "height": 100}}

- **The right answer** is within about 0.2% of 26,697 mm3, or 118.27 g. That's the volume of the rods in its CSV files, above the base and with overlaps counted once, measured separately with a standard error of 0.03%. NOTES.md allows more only "where thousands of struts crowd together". Here at most 8 meet anywhere, and the block is 72% air.
- **The sheet says** 26980.03 mm3, which is 1.06% too much, with no warning.
- With 2 for each 4 in that cell, a box of 100 each way and struts of 0.4 mm, it says 54842.11 mm3. Two different measurements give 54,134 and 54,110, so that's 1.3% too much.

The error goes either way, so it can show a difference within a family that isn't there: with 96 for each 88, the first block is 0.97% too light. It passed 0.6% only for cells at least 20 times as high as they're wide. Cubic cells were all within 0.35%.

### For the owner to decide

1. **Should a mistake in a shape or a thickness say which one it's in?** A `width` of 32.5 gives `"shapes.*.width": must be a whole number`, and a diameter of 0.6004 gives `"thickness_mm.*[0]"`. There's no name or line, so a large family has to be searched by hand.
2. **Should a run always say when its status lines were lost?** With `> /dev/full`, a family that's all ready says so, and exits with 101. The example, which isn't all ready, exits with 1 and says nothing. The verdicts are still on the sheets.
3. **Should an empty output folder keep its sharing?** One with mode 2775 and a team's group is replaced by one with mode 755 and the user's own group, under a umask of 022. So the team can no longer write there. A private folder stays private.
4. **Should there be a limit on drawings?** A 50 mm cube of 2 mm cells, on a grid of 0.001 mm, is at under 2% of the limit on struts, and writes 16 MB with the default layers. Leaving the example's `layer_height` of 4 makes that 12,500 drawings, 2.9 GB of files and 3.1 GB of memory.

### What was tried

This review looked where the first didn't.

- 1,200 random designs of three shapes each, with cells of up to 400,000 steps a side, up to five diameters and odd layer heights. Every line's ends, width and color and every ring's center, in 11,079 drawings, agreed with the CSV files. The angles, flat struts and diameters were right too.
- Each of the 43,623 solids in their 1,541 STL files was closed, and had the place and size of its strut or point.
- 600 of those designs had no `prune`, or false. They gave the same lines, exit codes and files, byte for byte, as a build of 666279a, from before pruning.
- About 120 volumes, with tapers, bulges, struts thick enough to fill the block, a pruned cone, and tall, flat and irregular cells.
- Numbers with exponents, extra decimals or quotes, nulls, lists of the wrong length, and a material's name that imitates a verdict.
- A design from a pipe. Folders with trailing slashes, `..`, linked parents and names that aren't UTF-8. A user's own folder, file or link named .partial-tree-of-FOLDER, none of which was harmed. Low limits on file size and open files, and closed output.
- 40,000 layers, 1,200 plates, 40,000 diameters, a cell of 180,000 struts, a rod 1,000,000 steps high, a too-flat octet box near the limit, and sizes given in the wrong unit. None took over 15 seconds with `stet build`.

The drawings were checked as numbers, and not looked at in a viewer.
