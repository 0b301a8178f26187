# Notes

## Rules that must always hold

1. Every point lies on the whole-number grid, inside the shape that the design describes.
2. A point or a strut that neighboring cells share is written once.
3. Every strut that's written connects to the base, and none that connects is thrown away, except by pruning that the design asks for.
4. Pruning leaves no point in midair, and takes only the struts that end at such points. It never moves, shortens, merges or adds a strut.
5. A sample is never marked ready if it has a point that would begin in midair or a strut that's too flat to print, if it's short, or if it loses more struts to pruning than it keeps. Its sheet says why, and lists every such point and strut.
6. With a plate, every ready sample, and no other, is on exactly one plate, as closed solids for all of its struts and points. All metal is within the plate's size, and no two samples are closer than the gap.
7. A design that's over the limit on struts, or has a sample that doesn't fit its plate, is refused before anything is built or written.
8. If a design is valid JSON, a refusal for a mistake in a shape, a thickness or a point names it.
9. A run never leaves half a family, or new files mixed with old ones, and never deletes a file of the user's.
10. A run that exits with 0 or 1 has printed every status line.

## Other rules

README.md and SPEC.md give the rest.

### The lattice

- The pattern starts with a cell's corner at the corner of the box around the shape, and repeats in every direction. So a strut on one face of the cell also appears on the opposite face of the block.
- A point on the boundary is inside. Trimming goes by a strut's center line, so its metal can stick out by its radius.
- Struts that meet at a grid point partway along are split there. Those that touch only because of their thickness don't count as joined.
- A point that no strut uses is left out.
- Separate pieces are all kept if each stands on the base.
- A strut that lies on the base is never too flat, and nor is one at exactly the minimum angle.
- A level strut doesn't support a point, even if the minimum angle is 0.
- All that pruning takes counts as pruned, and not as loose, even if it was cut off from the base along the way.
- Diameters are set at points, so a waist that falls partway along a strut doesn't narrow it, and the sample can still be ready.

### Refusals

- A name with a character that isn't allowed is reported first, then a sample's name that's too long, then a shape over the limit on struts, then a sample that doesn't fit the plate, and then a mistake in the cell's points or struts.

### The files

- The same design always gives the same files.
- The weight counts metal once wherever struts overlap, and leaves out what's below the base.
- The sheet gives weight to the milligram and angles to 0.01 degrees. So a microscopic sample weighs 0.000 g, and a strut at 54.736 degrees is shown as 54.74 but is too flat for a limit of 54.74.
- `Placed on` is the last row of a sheet's table, and a sample that isn't placed has no such row.
- Rods are turned about their own axes by differing angles, so that a slicer doesn't mistake two that meet for one broken solid.
- A corner of a rod or ball that's within 0.00012 mm of z = 0 may be moved onto it.
- Drawings and maps have their origin at the bottom left. A map grows up to tenfold to keep its footprints' numbers legible, and beyond that you have to zoom in.
- The output folder's parent has to exist, and the folder can't be given as `.` or be a link.
- A run that's killed leaves a folder named .partial-tree-of-FOLDER beside the output, which the next run into FOLDER removes.
