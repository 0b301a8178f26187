# lattice

Makes families of lattice test pieces for a metal printer. It repeats a cell of struts through each shape, joins shared points, trims at the boundary and removes loose fragments. Then it writes every shape in every thickness, and says which are ready to print. Given a plate, it also lays the ready ones out as STL files for a slicer.

Build it with `stet release -o out/lattice`, and run it on a design and a new or empty folder:

    $ out/lattice examples/body-centered.json family
    cube_even: READY
    cube_taper: READY
    puck_even: NOT READY
    puck_taper: NOT READY
    funnel_even: NOT READY
    funnel_taper: NOT READY

The round shapes fail because cutting leaves stubs that begin in midair. Add `"prune": true` to [leave those out](#pruning), and they're ready too. Changing `"trim"` to `"drop"` also works here, but takes sound struts as well.

It exits with 0 if every sample is ready, 1 if some aren't, 2 if the command or the design is wrong, and 3 if the folder can't be written. If it can't print its status lines, it says so and exits with 101, whatever the verdicts, though a reader that closes its pipe early ends it quietly with 141. The folder has been written by then. Otherwise, any other code means that it crashed or ran out of memory. The folder appears whole or not at all, and nothing is ever overwritten. **An empty folder is replaced by a new one, so it can lose its group and sharing.**

## The design

```json
{
  "grid_mm": 0.5,
  "material": {"name": "316L", "density_g_cm3": 8},
  "min_angle_degrees": 45,
  "cell": {
    "size": [4, 4, 4],
    "points": {"foot": [0, 0, 0], "left": [0, 0, 2], "right": [4, 0, 2], "ridge": [2, 0, 4]},
    "struts": [["foot", "left"], ["left", "ridge"], ["ridge", "right"]]
  },
  "shapes": {"hut": {"type": "box", "width": 4, "depth": 1, "height": 4}},
  "thickness_mm": {"taper": [0.4, 0.2]}
}
```

Sizes and positions are whole grid steps, up to 1,000,000. The base is at z = 0.

| Field | Meaning |
|-|-|
| `grid_mm` | The length of one grid step, from 0.001 to 1000. |
| `min_angle_degrees` | The flattest strut that the printer can build, from 0 (level) to 90 (upright). |
| `cell` | Its size in x, y and z, named points inside it or on its faces, and struts between them. |
| `shapes` | A `box` has `width`, `depth` and `height`. A `cylinder` has `diameter` and `height`. A `cone` has `bottom_diameter`, `top_diameter` (which may be 0) and `height`. |
| `thickness_mm` | Strut diameters, from 0.001 to 1000, at evenly spaced heights from bottom to top. One is uniform, two make a taper, and three can make a waist, if there are points halfway up. |
| `trim` | Optional. A strut that crosses the boundary is `cut` back to its last grid point inside (the default), or left out with `drop`. |
| `prune` | Optional, `true` or `false` (the default). See [Pruning](#pruning). |
| `layer_height` | Optional. How many grid steps each drawing covers. The default is the cell's height. |
| `plate` | Optional. See [Build plates](#build-plates). |

Struts are joined only where they meet at a grid point. A cell whose struts cross between grid points is accepted, but they aren't joined there, so some may be removed as loose. A body-centered cell with an odd side is the usual case. A finer grid can join them: for that cell, halve `grid_mm` and double every size and position.

The names of shapes and thicknesses use lower-case letters, digits and hyphens. A sample's name, SHAPE_THICKNESS, may have at most 250 characters, with or without a plate. If any is longer, the command names the first, writes nothing and exits with 2.

A mistake in a shape, a thickness or a point is reported with its name, as in `shapes.puck.height` or `thickness_mm.fine[1]`, where a list's first item is 0. A file that isn't valid JSON gets a line and a column instead.

A shape may count as at most 5,000,000 struts, or 500,000 with a plate. To count them, divide each side of the box around it by the cell's, round each up, and multiply the three by the number of struts listed in the cell. If any shape is over the limit, the command names the first, writes nothing and exits with 2.

## What it writes

Each sample gets a folder named SHAPE_THICKNESS, whether it's ready or not.

| File | Contents |
|-|-|
| points.csv | `id,x,y,z,x_mm,y_mm,z_mm,diameter_mm,in_midair` |
| struts.csv | `id,from,to,angle_degrees,too_flat`, where `from` and `to` are ids of points. A strut tapers evenly between their diameters. |
| layer-N.svg | Each layer from above, numbered from the bottom. Struts that are too flat are red, and points in midair are ringed. |
| sheet.txt | Ready or not and why, the size and diameters as asked for and as built, estimated weight, and every point in midair and strut that's too flat. |

A sample is ready if it has a strut, isn't short or a [remnant](#pruning), none of its struts is too flat, and each point above the base has a strut coming up to it from a lower point.

A sample that has a strut is *short* if none of its points is above the base, or if removing loose fragments, along with any pruning, lowered its highest point by the cell's height or more. Its sheet then says where the lattice stops. What's lost to trimming, such as the tip of a cone, doesn't count, and nor does lost width. So a ready sample needn't fill its shape: check the sheet's size as built.

The weight comes from probing a sample until the standard error is 0.08%, which puts it within 0.4%. Where thousands of struts crowd together, probing can take several seconds, and may stop a few percent off.

A million struts take about 5 seconds and 400 MB, and both grow in proportion. The limit counts struts before they're split where they meet, so a body-centered box at the limit has 10 million, and takes about half a minute and 2.6 GB. Cutting is slower on a very fine grid: a 250 mm cone of 10 mm cells takes about 14 seconds on a grid of 0.001 mm.

**Two things can take far more memory than the count suggests:**

- **A cell whose struts split many times.** With 300 struts that each run right through a cell of 10 steps, a box that counts as 475,200 struts has 4.8 million, and takes 1.5 GB.
- **A small `layer_height`,** since nothing limits drawings. On a grid of 0.001 mm, a `layer_height` of 4 gives a 50 mm cube 12,500 drawings. With 2 mm cells, that's about 3 GB of memory and as much disk.

## Pruning

    "prune": true

Each point that would begin in midair is left out, with every strut that ends at it. If that leaves another point in midair, it goes too, until there are none. This comes after trimming, by `cut` or `drop`, and after loose fragments are removed. It takes nothing from a sample that has no point in midair, and never moves, shortens, merges or adds a strut.

All of a sample's files describe what's left, and its sheet gains a row, `Struts pruned`. On a plate, it still has the footprint of its shape.

A sample is a *remnant*, and NOT READY, if pruning takes more struts than it leaves. Exactly half is allowed, and struts that were trimmed or loose count on neither side. Its sheet's last reason is then a line such as `Pruning took 2,848 of the 3,247 struts.` **A sample that loses less can still be narrow or low, and READY,** so check its size as built.

A pruned sample can be NOT READY for other reasons too. A strut that's too flat isn't pruned for that. And if the upper rows stood only on points in midair, pruning takes them all, which can leave the sample short.

A body-centered box at the limit takes about 40% longer if it has stubs to prune, and 3.8 GB.

## Build plates

    "plate": {"size_mm": [250, 250, 300], "gap_mm": 5}

The size is the printer's usable width, depth and height, each from 1 to 1000. The gap is from 0 to 1000. Both are required, with up to three decimals.

A sample's *margin* is the largest diameter in its thickness, and its *footprint* is the box around its shape, seen from above, widened by the margin on all four sides. Every sample, ready or not, has to fit: its footprint on the plate, and its shape's height plus its margin under the plate's. Otherwise the command names the first that doesn't, writes nothing and exits with 2.

Ready samples are placed in order and never turned, in rows from (0, 0), one gap apart. One that would pass the plate's width starts a new row, and one that would pass its depth starts a new plate. The status line and the sheet give the footprint's corner with the least x and y:

    cube_even: READY on plate 2 at (18.6, 0) mm

Each plate gets a folder, named plate-1, plate-2 and so on.

| File | Contents |
|-|-|
| map.svg | The plate from above, to scale, with its origin marked and each footprint named. A footprint that's too small for its name has a number, and a key lists them all. |
| SAMPLE.stl | Binary STL, in millimeters and in the plate's coordinates, so a plate's files load already arranged. |

Each strut is an eight-sided rod, whose ends have the areas of circles of their diameters. Each point is a faceted ball, within 15% of its radius. They're cut off flat at z = 0. Each is closed, and they overlap, for the slicer to unite. **The sheet's weight leaves out the balls,** so a printed sample is somewhat heavier.

**STL files are large:** about 1.4 kB for each strut and 1 kB for each point, or 4 kB for a point under 0.01 mm across. The example's cube is 1 MB. A body-centered box at the limit has a million struts and is 1.7 GB, for each thickness. It takes about 8 seconds, and no more memory than it does without a plate.

STL rounds coordinates, by up to 0.00003 mm at the far end of the largest plate. That only matters at sizes that no printer builds. It distorts a rod of 0.001 mm by several percent. A rod that's thousands of times as wide as it's long is still closed, but can have slivers too narrow to face either way.

## What's proved, and what's only tested

These are proved of the lattice that's built for each sample, for any design that has been read, and any run that doesn't crash or run out of memory:

- No point or strut is listed twice, and the points are exactly the ends of the struts. No two struts overlap along any part of their center lines, and two that pass through the same grid point both end there. That a strut is split only where another meets it is only tested.
- Splitting the cell's struts loses none of their length and adds nothing. Tiling gives exactly the repeated pattern, trimmed as the design asks: `cut` keeps all of a strut's grid points that are inside, if there are at least two, and `drop` keeps just the struts whose ends are both inside.
- Before any pruning, the lattice has every one of those struts that connects to the base through shared points, and no others. Struts that cross between grid points share none. The count of loose struts is the number that were left out.
- Pruning leaves no point in midair, and only takes struts away. If a group of struts would have no point in midair when printed alone, pruning keeps them all. So it takes nothing from a sample that has no such point. What's left connects to the base, and the count of pruned struts is the number that it took. Without `prune`, nothing is pruned.
- Both ends of every strut are inside the shape. Which points are inside is proved for a box, a cylinder, and the bottom and top of a cone. A cone's sloping side is only tested.
- The points in midair are all found, and a sample that has one is never ready. It's ready, and its status is the word READY, exactly when it has a strut, isn't short or a remnant, and has no point in midair and no strut that's judged too flat.
- A short sample is never ready, and no other sample is judged short. That its sheet says why is only tested.
- A sample that loses more struts to pruning than it keeps is never ready. That its sheet says why is only tested.
- An upright strut is never judged too flat, and a level one above the base always is, unless the limit is level too. How a sloping strut is judged is only tested, and so is converting the limit from degrees.
- The diameter is the first one given at the base, the last one at the top of the shape, and never outside the range given. Its value in between is only tested. A lattice that's trimmed or pruned to below its shape's top stops partway through its taper.

These are proved of a whole run:

- Each sample is built from the shape and the thickness that its name says, with the design's other settings. That no sample is skipped is only tested.
- A design with a shape that counts as more than 5,000,000 struts, or 500,000 with a plate, is refused before its cell or any sample is built, and before anything is written. That check refuses no other design. Working out the count is only tested.
- A design with a sample that doesn't fit its plate is refused just as early, and that check refuses no other design. For both checks, the box around a shape is proved to hold the shape. That it's no larger than it needs to be is only tested.
- A design for which any SHAPE_THICKNESS.stl would be over the 255 bytes that a disk allows is refused just as early. That the limit is exactly 250 characters, and that a family within it can be written, are only tested.
- With a plate, each ready sample that's written gets one place and one STL file, and no other sample gets either. What's in that file, and which plate's folder it goes in, are only tested.
- Every footprint is within the plate. Each point of a placed sample is at least its own diameter from the edges of its footprint and from the plate's top. That the rods and balls around those points stay inside too is only tested.
- Each footprint is at least the gap from every other that's been recorded on its plate. That a run keeps this record from one sample to the next is only tested, and so is the order of rows.
- It never exits with 0 after writing a sample that isn't ready. When it gives each of the other codes is only tested.
- A run that writes a family and exits with 0 or 1 has printed a status line for each sample that it wrote, and has checked afterward that no output was lost.
- It changes the disk only by one call to Stet's library, to save a folder, and never lets that call replace a folder that's in use. That the folder then appears whole or not at all is the library's job. It's tested here against kills, power cuts, disk faults and a second run at the same time.

Nothing is proved of what the files or the printed lines say, including where READY appears. Nor is the weight proved, or reading the design, apart from the three refusals above. Those are tested like this:

- A separate plain model is compared with generated families of up to three shapes in two thicknesses, with cells of up to 4 steps a side and shapes of up to 6, with and without pruning. That covers the exit code, the lines that are printed, every column of both CSV files, and the sheet's verdict, reasons, cell size, size as built, diameters, counts and lists of faults. For each drawing, it covers the heading and how many struts and faults are shown.
- In those families, a sheet's weight has to be its volume times the density, and the volume no more than that of all its rods. The volume itself is compared with known formulas for a few designs, and with a rough, separate measurement for generated ones. It has to be within 0.4% for eight blocks of tall, flat or long cells that were measured separately, and for generated forests of posts.
- Positions are compared with a plain model of placing. For generated families on plates, the status lines, sheets, maps' keys and STL files are read back. Each strut and point in the CSV files has to have a solid of the right size in the right place, which is closed, faces outward and stays over its footprint.
- A map's label is tested to be legible and inside its footprint, for generated names and sizes. Where things are on a map is tested on examples.
- The rest of the sheet, and where things are in a drawing, are tested on examples.
