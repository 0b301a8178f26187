# Notes

## Open questions

- **Should a syntax error name the shape, thickness or point that it's in?** The ticket asks that of every mistake within one. Here a design that isn't JSON, as with a missing comma or `.5` for `0.5`, gets just its line and column, since a stray brace or quote leaves no telling where an entry ends.

## Rules that must always hold

1. Every point lies on the whole-number grid, inside the block that I described.
2. A point or a strut that neighboring cells share is written once.
3. Every strut that's written connects to the base, and none that connects is thrown away, except by pruning that I asked for.
4. A sample with a point that would begin in midair is never marked ready.
5. Every strut that's too flat to print is on the sample's sheet, and that sample isn't marked ready.
6. A run never leaves me half a family, or new files mixed with old ones, and never deletes a file of mine.
7. A short sample is never marked ready, and its sheet says why.
8. A design over the limit on struts is refused before anything is built or written. So is one with a sample that doesn't fit its plate.
9. With a plate, every ready sample, and no other, is on exactly one plate, as closed solids for all of its struts and points.
10. All metal is within the plate's size, and no two samples are closer than the gap.
11. Pruning leaves no point in midair, and takes only the struts that end at such points. So it takes nothing from a sample that has none. It never moves, shortens, merges or adds a strut.
12. Without `prune`, or with false, nothing is pruned and no file mentions pruning.
13. A sample that loses more struts to pruning than it keeps is never marked ready or placed, and its sheet says why.
14. A run that exits with 0 or 1 has printed every status line.
15. A refusal for a mistake in a shape, a thickness or a point names it.

## Other rules

- The pattern starts with a cell's corner at the corner of the box around the shape, and repeats in every direction. So a strut on one face of the cell also appears on the opposite face of the block.
- A point on the boundary is inside. Trimming goes by a strut's center line, so its metal can stick out by its radius.
- Struts are split and joined wherever they meet at a grid point, even partway along. Those that cross between grid points, or touch only because of their thickness, don't count as joined, and a cell that has them is accepted.
- `cut` is the default trim. It removes a strut that has fewer than two grid points inside the shape.
- A point that no strut uses is left out.
- Separate pieces are all kept if each stands on the base.
- A strut that lies on the base is never too flat, and nor is one at exactly the minimum angle.
- A level strut doesn't support a point, even if the minimum angle is 0.
- A point that pruning leaves in midair is pruned in its turn. All that goes this way counts as pruned, and not as loose, even if it was cut off from the base along the way.
- Diameters are set at points, so a waist that falls partway along a strut doesn't narrow it. That doesn't affect whether the sample is ready. The sheet gives the thinnest and thickest that are built.
- Points and struts are written as CSV.
- The weight counts metal once wherever struts overlap, and leaves out what's below the base. It's within 0.4% for a cell of any proportions, or a few percent where thousands of struts crowd together.
- The sheet gives weight to the milligram and angles to 0.01 degrees. So a microscopic sample weighs 0.000 g, and a strut at 54.736 degrees is shown as 54.74 but is too flat for a limit of 54.74.
- The limit on struts is for each shape, not for the family. It counts struts as they're listed, before they're split, shared or trimmed, so a sample can have more or fewer.
- A name with a character that isn't allowed is reported first, then a sample's name that's too long, then a shape over the limit, then a sample that doesn't fit the plate, and then a mistake in the cell's points or struts.
- `Placed on` is the last row of a sheet's table, and a sample that isn't placed has no such row. The headings of sheets and drawings don't give the position.
- Rods are turned about their own axes by differing angles, so that a slicer doesn't mistake two that meet for one broken solid.
- A corner of a rod or ball that's within 0.00012 mm of z = 0 may be moved onto it.
- A map has its origin at the bottom left, like the drawings. A footprint that's too small for its name shows a number, which the map's key explains. The map grows up to tenfold to keep those numbers legible, and beyond that you have to zoom in.
- The same design always gives the same files.
- The output folder's parent has to exist, and the folder can't be given as `.` or be a link.
- A run that's killed leaves a folder named .partial-tree-of-FOLDER beside the output, which the next run into FOLDER removes.
