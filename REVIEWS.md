# Reviews

## 2027-01-07, at f506963

**No bug was found.**

### For the owner to decide

Each of these follows the rules as they're written, but could waste a print or a run. The worst is first. The inputs are changes to examples/body-centered.json, with just its `even` thickness.

1. **Should a sample be READY when pruning has taken most of it?** With `"prune": true`, take a cone with `bottom_diameter` 8, `top_diameter` 160 and `height` 24. Pruning takes 2,848 of its 3,247 struts, and leaves it 24 mm across, where 80 were asked for. It's READY and is placed on the plate, since lost width doesn't count. Only the sheet's table gives the loss.
2. **Should a stump be READY when the sample is about one cell high?** *Short* needs the loss of a whole cell's height, which such a sample hasn't got to lose. The re-entrant cell below loses 125 of its 150 struts, leaving 25 separate pegs that are 2 mm high, where 6 were asked for. It's READY and is placed. With a `height` of 16, the same pegs are short, and without `prune` it's NOT READY. This bears on the open question in NOTES.md.

       "prune": true, "min_angle_degrees": 25,
       "cell": {"size": [8, 8, 12],
         "points": {"a": [0, 0, 0], "b": [0, 0, 4], "c": [8, 0, 4], "d": [4, 0, 2],
                    "e": [4, 0, 10], "f": [0, 0, 8], "g": [8, 0, 8], "h": [0, 0, 12]},
         "struts": [["a", "b"], ["b", "d"], ["c", "d"], ["d", "e"], ["e", "f"], ["e", "g"], ["g", "h"]]},
       "shapes": {"slab": {"type": "box", "width": 32, "depth": 32, "height": 12}}

3. **Should the limit allow for struts that are split many times?** Take a cell of 10 x 10 x 10 steps that lists 300 struts, one right through it along each grid line. A box of 120 x 120 x 110 counts as 475,200, but has 4,833,950 struts and takes 1.5 GB. In proportion, it would take about 15 GB at the limit, which I didn't run.
4. **Should the sheet say that its weight leaves out the balls?** Only README.md does. Taking them as spheres, they add 0.1% to the example's cube, but 11% to a pruned cylinder with `diameter` 24 and `height` 16, in struts of 2 mm.
5. **Is cutting fast enough on a very fine grid?** A pointed cone of 2 mm cells, 200 mm wide and high, takes 32 seconds on a grid of 0.001 mm. It takes 4 with `drop`, or on a grid of 0.25 mm.

Three gaps that the owner has already accepted behave as described: a waist between points, struts that cross between grid points, and height that's lost to trimming. By the last, a 50 mm cone that's about one cell wide can be READY as a single peg of 2.5 mm.

### What was tried

- About 5,000 random designs of six samples each, against a model written for this review. They had cells of up to 8 steps, shapes of up to 16, both trims and a plate, and 3,800 of their shapes lost struts to pruning. The points, struts, diameters, faults, counts, verdicts, positions and each drawing's number of struts all agreed. The 23 given cases print and exit as they should.
- About 10,000 of their STL files, which were all closed and over their footprints. Two solids sometimes share an edge. At printable sizes, that was seen only on the plate's surface, with struts several grid steps thick.
- Ten volumes of body-centered, octet and plain post lattices, which were within 0.3% of a separate measurement.
- About 60 odd designs: repeated names, wrong types, numbers and plates at their edges, control characters, very long names, a byte order mark, and files that were empty, cut short or doubled.
- Output folders that were links, in use, inside another family or filled during the run, as well as a kill and a rerun, and two runs at once. Nothing was lost or mixed.
- A pruned cylinder at the limit (19 seconds, 2.8 GB), one step over it, and at the plate's limit (3 seconds). Also 3,000 samples in a family (28 seconds), 1,334 layers, and 58,000 long pins. Times are for a release build.
