# lattice

This command makes families of lattice test pieces for a metal printer. You describe a cell of struts, some shapes and some thicknesses. It repeats the cell through each shape, joins shared points, trims at the boundary and removes loose fragments. Then it writes a *sample* for every shape in every thickness, and says which are ready to print. Given a build plate, it also lays the ready ones out as STL files for a slicer.

## A first run

This design, [examples/first.json](examples/first.json), asks for a 16 mm cube and a 24 mm puck, each in two thicknesses. Its sizes are in grid steps of 0.5 mm.

```json
{
  "grid_mm": 0.5,
  "material": {"name": "Ti-6Al-4V", "density_g_cm3": 4.43},
  "min_angle_degrees": 35,
  "cell": {
    "size": [8, 8, 8],
    "points": {
      "a": [0, 0, 0], "b": [8, 0, 0], "c": [8, 8, 0], "d": [0, 8, 0],
      "e": [0, 0, 8], "f": [8, 0, 8], "g": [8, 8, 8], "h": [0, 8, 8]
    },
    "struts": [["a", "g"], ["b", "h"], ["c", "e"], ["d", "f"], ["a", "e"]]
  },
  "shapes": {
    "cube": {"type": "box", "width": 32, "depth": 32, "height": 32},
    "puck": {"type": "cylinder", "diameter": 48, "height": 24}
  },
  "thickness_mm": {"even": [0.6], "taper": [0.9, 0.4]},
  "prune": true,
  "plate": {"size_mm": [250, 250, 300], "gap_mm": 5}
}
```

Build the command with `stet release -o out/lattice`. Then give it the design, and a folder that's new or empty:

    $ out/lattice examples/first.json family
    cube_even: READY on plate 1 at (0, 0) mm
    cube_taper: READY on plate 1 at (22.2, 0) mm
    puck_even: READY on plate 1 at (45, 0) mm
    puck_taper: READY on plate 1 at (75.2, 0) mm

Each sample has a folder, with its points, its struts, a drawing of each layer and a sheet:

    $ ls -1 family/cube_even
    layer-1.svg
    layer-2.svg
    layer-3.svg
    layer-4.svg
    points.csv
    sheet.txt
    struts.csv

    $ cat family/cube_even/sheet.txt
    cube_even: READY

    Shape asked for       box, 16 x 16 mm, 16 mm high
    Cell                  4 x 4 x 4 mm
    Grid step             0.5 mm
    Diameter asked for    0.6 mm, from bottom to top
    Material              Ti-6Al-4V, 4.43 g/cm3
    Minimum angle         35 degrees above level
    Size as built         16 x 16 x 16 mm, between the outermost points
    Diameter as built     0.6 mm at the thinnest, 0.6 mm at the thickest
    Points                189
    Struts                612
    Loose struts removed  0
    Struts pruned         0
    Estimated volume      531.86 mm3
    Estimated weight      2.356 g
    Placed on             plate 1 at (0, 0) mm

    Points that would begin in midair: none

    Struts too flat to print: none

The plate has a folder too. Load its STL files into a slicer together, and they'll stand where the map shows them:

    $ ls -1 family/plate-1
    cube_even.stl
    cube_taper.stl
    map.svg
    puck_even.stl
    puck_taper.stl

To see samples that aren't ready, run [examples/body-centered.json](examples/body-centered.json), which has no `prune`. Its round shapes fail because cutting leaves stubs that begin in midair. Adding `"prune": true` [leaves those out](#pruning). Changing `"trim"` to `"drop"` also works there, but takes sound struts as well.

## The design

Sizes and positions are whole grid steps, up to 1,000,000. The base is at z = 0.

| Field | Meaning |
|-|-|
| `grid_mm` | The length of one grid step, from 0.001 to 1000. |
| `material` | Its `name` and its `density_g_cm3`, for the sheet and the weight. |
| `min_angle_degrees` | The flattest strut that the printer can build, from 0 (level) to 90 (upright). |
| `cell` | Its size in x, y and z, named points inside it or on its faces, and struts between them. |
| `shapes` | A `box` has `width`, `depth` and `height`. A `cylinder` has `diameter` and `height`. A `cone` has `bottom_diameter`, `top_diameter` (which may be 0) and `height`. |
| `thickness_mm` | Strut diameters, from 0.001 to 1000, at evenly spaced heights from bottom to top. One is uniform, two make a taper, and three can make a waist, if there are points halfway up. |
| `trim` | Optional. A strut that crosses the boundary is `cut` back to its last grid point inside (the default), or left out with `drop`. Cutting removes a strut that has fewer than two grid points inside. |
| `prune` | Optional, `true` or `false` (the default). See [Pruning](#pruning). |
| `layer_height` | Optional. How many grid steps each drawing covers. The default is the cell's height. |
| `plate` | Optional. See [Build plates](#build-plates). |

Struts are joined only where they meet at a grid point. A cell whose struts cross between grid points is accepted, but they aren't joined there, so some may be removed as loose. A body-centered cell with an odd side is the usual case. A finer grid can join them: for that cell, halve `grid_mm` and double every size and position.

### Limits and mistakes

A design that has a mistake or is over a limit is refused. The command names the first problem that it finds, writes nothing and exits with 2.

- The names of shapes and thicknesses use lower-case letters, digits and hyphens. A sample's name, SHAPE_THICKNESS, may have at most 250 characters, with or without a plate.
- Each shape may count as at most 5,000,000 struts, or 500,000 with a plate. To count them, divide each side of the box around the shape by the cell's, round each up, and multiply the three by the number of struts listed in the cell. That's before struts are split, shared or trimmed, so a sample can have more or fewer.
- With a plate, every sample has to [fit on it](#build-plates).

A mistake in a shape, a thickness or a point is reported with its name, as in `shapes.puck.height` or `thickness_mm.fine[1]`, where a list's first item is 0. A file that isn't valid JSON gets a line and a column instead.

### Pruning

With `"prune": true`, each point that would begin in midair is left out, with every strut that ends at it. If that leaves another point in midair, it goes too, until there are none. This comes after trimming, by `cut` or `drop`, and after loose fragments are removed. It takes nothing from a sample that has no point in midair, and never moves, shortens, merges or adds a strut.

All of a sample's files describe what's left, and its sheet gains a row, `Struts pruned`. On a plate, it still has the footprint of its shape. Without `prune`, nothing is pruned and no file mentions pruning.

### Build plates

    "plate": {"size_mm": [250, 250, 300], "gap_mm": 5}

The size is the printer's usable width, depth and height, each from 1 to 1000. The gap is from 0 to 1000. Both are required, with up to three decimals.

A sample's *margin* is the largest diameter in its thickness, and its *footprint* is the box around its shape, seen from above, widened by the margin on all four sides. Every sample, ready or not, has to fit: its footprint on the plate, and its shape's height plus its margin under the plate's.

Ready samples are placed in order and never turned, in rows from (0, 0), one gap apart. One that would pass the plate's width starts a new row, and one that would pass its depth starts a new plate. The status line and the sheet give the footprint's corner with the least x and y:

    cube_even: READY on plate 2 at (18.6, 0) mm

## When a sample is ready

A sample is READY unless one of these is true of it. Its sheet gives each reason that applies, in this order.

1. **It has no strut,** because none connects to the base.
2. **A point would begin in midair.** Each point above the base needs a strut that comes up to it from a lower point.
3. **A strut is too flat** for `min_angle_degrees`. Pruning doesn't take a strut for that.
4. **It's short.** That means that it has a strut, but either none of its points is above the base, or removing loose fragments, along with any pruning, lowered its highest point by the cell's height or more. Pruning does that if the upper rows stood only on points in midair. The sheet says where the lattice stops.
5. **It's a remnant,** because pruning took more struts than it left. Exactly half is allowed, and struts that were trimmed or loose count on neither side. The sheet has a line such as `Pruning took 2,848 of the 3,247 struts.`

**A ready sample needn't fill its shape, so check its sheet's size as built.** What's lost to trimming, such as the tip of a cone, doesn't make it short, and nor does lost width. A sample that loses up to half of its struts to pruning can be narrow or low, and still READY.

## What it writes

The folder appears whole or not at all, and nothing is ever overwritten. **An empty folder is replaced by a new one, so it can lose its group and sharing.**

Each sample gets a folder named SHAPE_THICKNESS, whether it's ready or not.

| File | Contents |
|-|-|
| points.csv | `id,x,y,z,x_mm,y_mm,z_mm,diameter_mm,in_midair` |
| struts.csv | `id,from,to,angle_degrees,too_flat`, where `from` and `to` are ids of points. A strut tapers evenly between their diameters. |
| layer-N.svg | Each layer from above, numbered from the bottom. Struts that are too flat are red, and points in midair are ringed. |
| sheet.txt | Ready or not and why, the size and diameters as asked for and as built, estimated weight, and every point in midair and strut that's too flat. |

The weight comes from probing a sample until the standard error is 0.08%, which puts it within 0.4% for a cell of any proportions. Where thousands of struts crowd together, probing may stop a few percent off.

Each plate gets a folder, named plate-1, plate-2 and so on.

| File | Contents |
|-|-|
| map.svg | The plate from above, to scale, with its origin marked and each footprint named. A footprint that's too small for its name has a number, and a key lists them all. |
| SAMPLE.stl | Binary STL, in millimeters and in the plate's coordinates, so a plate's files load already arranged. |

Each strut is an eight-sided rod, whose ends have the areas of circles of their diameters. Each point is a faceted ball, within 15% of its radius. They're cut off flat at z = 0. Each is closed, and they overlap, for the slicer to unite. **The sheet's weight leaves out the balls,** so a printed sample is somewhat heavier.

STL rounds coordinates, by up to 0.00003 mm at the far end of the largest plate. That only matters at sizes that no printer builds. It distorts a rod of 0.001 mm by several percent. A rod that's thousands of times as wide as it's long is still closed, but can have slivers too narrow to face either way.

### Exit codes

| Code | Meaning |
|-|-|
| 0 | Every sample is ready. |
| 1 | Some samples aren't ready. All of them have been written. |
| 2 | The command or the design is wrong. |
| 3 | The folder can't be written. |
| 101 | It couldn't print its status lines, whatever the verdicts, and it says so. The folder has been written. |
| 141 | The reader closed its pipe early, which ends it quietly. The folder has been written. |

Any other code, or 101 with any other message, means that it crashed or ran out of memory.

## Time, memory and disk space

A million struts take about 5 seconds and 400 MB, and both grow in proportion. The limit counts struts before they're split where they meet, so a body-centered box at the limit has 10 million, and takes about half a minute and 2.6 GB. If it has stubs to prune, it takes about 40% longer, and 3.8 GB.

Cutting is slower on a very fine grid: a 250 mm cone of 10 mm cells takes about 14 seconds on a grid of 0.001 mm. Weighing a sample can take several seconds where thousands of struts crowd together.

**Two things can take far more memory than the count suggests:**

- **A cell whose struts split many times.** With 300 struts that each run right through a cell of 10 steps, a box that counts as 475,200 struts has 4.8 million, and takes 1.5 GB.
- **A small `layer_height`,** since nothing limits drawings. On a grid of 0.001 mm, a `layer_height` of 4 gives a 50 mm cube 12,500 drawings. With 2 mm cells, that's about 3 GB of memory and as much disk.

**STL files are large:** about 1.4 kB for each strut and 1 kB for each point, or 4 kB for a point under 0.01 mm across. The example's cube is 1 MB. A body-centered box at the limit for a plate has a million struts and is 1.7 GB, for each thickness. It takes about 8 seconds, and no more memory than it does without a plate.

## What's proved

Stet's compiler proves these for any design that has been read, and any run that doesn't crash or run out of memory. Whatever isn't listed here is [only tested](#whats-only-tested).

### The lattice

- No point or strut is listed twice, and the points are exactly the ends of the struts. No two struts overlap along any part of their center lines, and two that pass through the same grid point both end there.
- Splitting the cell's struts loses none of their length and adds nothing. Tiling gives exactly the repeated pattern, trimmed as the design asks: `cut` keeps all of a strut's grid points that are inside, if there are at least two, and `drop` keeps just the struts whose ends are both inside.
- Before any pruning, the lattice has every one of those struts that connects to the base through shared points, and no others. Struts that cross between grid points share none. The count of loose struts is the number that were left out.
- Pruning leaves no point in midair, and only takes struts away. If a group of struts would have no point in midair when printed alone, pruning keeps them all. So it takes nothing from a sample that has no such point. What's left connects to the base, and the count of pruned struts is the number that it took. Without `prune`, nothing is pruned.
- Both ends of every strut are inside the shape. The right points count as inside a box, a cylinder, and the bottom and top of a cone. The box around a shape holds the shape.
- The diameter is the first one given at the base, the last one at the top of the shape, and never outside the range given. So a lattice that's trimmed or pruned to below its shape's top stops partway through its taper.

### The verdict

- The points in midair are all found, and a sample that has one is never ready.
- A sample is ready, and its status is the word READY, exactly when it has a strut, isn't short or a remnant, and has no point in midair and no strut that's judged too flat.
- A short sample is never ready, and no other sample is judged short.
- A sample that loses more struts to pruning than it keeps is never ready.
- An upright strut is never judged too flat, and a level one above the base always is, unless the limit is level too.

### Refusals

Each of these designs is refused before its cell or any sample is built, and before anything is written:

- A design with a shape that counts as more than 5,000,000 struts, or 500,000 with a plate. That check refuses no other design.
- A design with a sample that doesn't fit its plate. That check refuses no other design either.
- A design for which any SHAPE_THICKNESS.stl would be over the 255 bytes that a disk allows for a name.

### Plates

- With a plate, each ready sample that's written gets one place and one STL file, and no other sample gets either.
- Every footprint is within the plate. Each point of a placed sample is at least its own diameter from the edges of its footprint and from the plate's top.
- Each footprint is at least the gap from every other that's been recorded on its plate.

### A whole run

- Each sample is built from the shape and the thickness that its name says, with the design's other settings.
- A run never exits with 0 after writing a sample that isn't ready.
- A run that writes a family and exits with 0 or 1 has printed a status line for each sample that it wrote, and has checked afterward that no output was lost.
- A run changes the disk only by one call to Stet's library, to save a folder, and never lets that call replace a folder that's in use.

## What's only tested

None of this is proved:

- **What the files and the printed lines say.** That includes where READY appears, the reasons on a sheet, and the weight.
- **Reading the design,** apart from the three refusals above. That includes working out a shape's count of struts, that the box around a shape is no larger than it needs to be, that the limit on a name is exactly 250 characters, and that a family within it can be written.
- **Parts of the lattice.** These are that a strut is split only where another meets it, which points are inside a cone's sloping side, and the diameter between the base and the top.
- **Which sloping struts are too flat,** and converting the limit from degrees.
- **Parts of a plate.** These are what's in an STL file, which plate's folder it goes in, that the rods and balls stay inside the footprint, the order of rows, and that a run keeps its record of footprints from one sample to the next.
- **Parts of a run.** These are that no sample is skipped, when it gives each exit code other than 0, and that the folder appears whole or not at all, which is the library's job.

It's tested like this:

- A separate plain model is compared with generated families of up to three shapes in two thicknesses, with cells of up to 4 steps a side and shapes of up to 6, with and without pruning. That covers the exit code, the lines that are printed, every column of both CSV files, and the sheet's verdict, reasons, cell size, size as built, diameters, counts and lists of faults. For each drawing, it covers the heading and how many struts and faults are shown.
- In those families, a sheet's weight has to be its volume times the density, and the volume no more than that of all its rods. The volume itself is compared with known formulas for a few designs, and with a rough, separate measurement for generated ones. It has to be within 0.4% for eight blocks of tall, flat or long cells that were measured separately, and for generated forests of posts.
- Positions are compared with a plain model of placing. For generated families on plates, the status lines, sheets, maps' keys and STL files are read back. Each strut and point in the CSV files has to have a solid of the right size in the right place, which is closed, faces outward and stays over its footprint.
- A map's label is tested to be legible and inside its footprint, for generated names and sizes. Where things are on a map is tested on examples.
- The rest of the sheet, and where things are in a drawing, are tested on examples.
- Saving the folder is tested against kills, power cuts, disk faults and a second run at the same time.

To check all of this yourself, run `stet prove --thorough` and `stet test --thorough --scripts`.
