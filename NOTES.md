# Notes

## Open questions

- **Does a strut that's too flat stop a sample from being ready?** The spec only says so of a point in midair. It calls such struts "too flat to print", so here it does. A printer that bridges level struts can be given a minimum angle of 0.
- **Does trimming shorten a strut or leave it out?** The spec doesn't say. By default it's cut back to its last grid point inside the shape, and a design can ask for it to be dropped.
- **Which file format does the printer's software read?** The spec names none, so points and struts are CSV.

## Rules that must always hold

1. Every point lies on the whole-number grid, inside the block that I described.
2. A point or a strut that neighboring cells share is written once.
3. Every strut that's written connects to the base, and none that connects is thrown away.
4. A sample with a point that would begin in midair is never marked ready.
5. Every strut that's too flat to print is on the sample's sheet, and that sample isn't marked ready.
6. A run never leaves me half a family, or new files mixed with old ones, and never deletes a file of mine.
