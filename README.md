# lattice

Makes families of lattice test pieces for a metal printer. It repeats a cell of struts through each shape, joins shared points, trims at the boundary and removes loose fragments. Then it writes every shape in every thickness, and says which are ready to print.

Build it with `stet release -o out/lattice`, and run it on a design and a new or empty folder:

    $ out/lattice examples/body-centered.json family
    cube_even: READY
    cube_taper: READY
    puck_even: NOT READY
    puck_taper: NOT READY
    funnel_even: NOT READY
    funnel_taper: NOT READY

The round shapes fail because cutting leaves stubs that begin in midair. Change `"trim"` to `"drop"`, and they're ready too.

It exits with 0 if every sample is ready, 1 if some aren't, 2 if the command or the design is wrong, and 3 if the folder can't be written. Any other code means that it crashed, ran out of memory or couldn't print. The folder appears whole or not at all, and nothing is ever overwritten.

## The design

```json
{
  "grid_mm": 0.5,
  "material": {"name": "316L", "density_g_cm3": 8},
  "min_angle_degrees": 45,
  "cell": {
    "size": [4, 4, 4],
    "points": {"foot": [0, 0, 0], "left": [0, 0, 2], "right": [4, 0, 2], "ridge": [2, 0, 4]},
    "struts": [["foot", "left"], ["left", "ridge"], ["ridge", "right"]]
  },
  "shapes": {"hut": {"type": "box", "width": 4, "depth": 1, "height": 4}},
  "thickness_mm": {"taper": [0.4, 0.2]}
}
```

Sizes and positions are whole grid steps, up to 1,000,000. The base is at z = 0.

| Field | Meaning |
|-|-|
| `grid_mm` | The length of one grid step, from 0.001 to 1000. |
| `min_angle_degrees` | The flattest strut that the printer can build, from 0 (level) to 90 (upright). |
| `cell` | Its size in x, y and z, named points inside it or on its faces, and struts between them. |
| `shapes` | A `box` has `width`, `depth` and `height`. A `cylinder` has `diameter` and `height`. A `cone` has `bottom_diameter`, `top_diameter` (which may be 0) and `height`. |
| `thickness_mm` | Strut diameters, from 0.001 to 1000, at evenly spaced heights from bottom to top. One is uniform, two make a taper, and three can make a waist, if there are points halfway up. |
| `trim` | Optional. A strut that crosses the boundary is `cut` back to its last grid point inside (the default), or left out with `drop`. |
| `layer_height` | Optional. How many grid steps each drawing covers. The default is the cell's height. |

Struts are joined only where they meet at a grid point. A cell whose struts cross between grid points is accepted, but they aren't joined there, so some may be removed as loose. A body-centered cell with an odd side is the usual case. A finer grid can join them: for that cell, halve `grid_mm` and double every size and position.

The names of shapes and thicknesses use lower-case letters, digits and hyphens.

A shape may count as at most 5,000,000 struts. To count them, divide each side of the box around it by the cell's, round each up, and multiply the three by the number of struts listed in the cell. If any shape is over the limit, the command names the first, writes nothing and exits with 2.

## What it writes

Each sample gets a folder named SHAPE_THICKNESS, whether it's ready or not.

| File | Contents |
|-|-|
| points.csv | `id,x,y,z,x_mm,y_mm,z_mm,diameter_mm,in_midair` |
| struts.csv | `id,from,to,angle_degrees,too_flat`, where `from` and `to` are ids of points. A strut tapers evenly between their diameters. |
| layer-N.svg | Each layer from above, numbered from the bottom. Struts that are too flat are red, and points in midair are ringed. |
| sheet.txt | Ready or not and why, the size and diameters as asked for and as built, estimated weight, and every point in midair and strut that's too flat. |

A sample is ready if it has a strut, isn't short, none of its struts is too flat, and each point above the base has a strut coming up to it from a lower point.

A sample that has a strut is *short* if none of its points is above the base, or if removing loose fragments lowered its highest point by the cell's height or more. Its sheet then says where the lattice stops. What's lost to trimming, such as the tip of a cone, doesn't count, and nor does lost width. So a ready sample needn't fill its shape: check the sheet's size as built.

A million struts take about 5 seconds and 400 MB, and both grow in proportion. The limit counts struts before they're split where they meet, so a body-centered box at the limit has 10 million, and takes about half a minute and 2.6 GB. Cutting is slower on a very fine grid: a 250 mm cone of 10 mm cells takes about 14 seconds on a grid of 0.001 mm.

## What's proved, and what's only tested

These are proved of the lattice that's built for each sample, for any design that has been read, and any run that doesn't crash or run out of memory:

- No point or strut is listed twice, and the points are exactly the ends of the struts. No two struts overlap along any part of their center lines, and two that pass through the same grid point both end there. That a strut is split only where another meets it is only tested.
- Splitting the cell's struts loses none of their length and adds nothing. Tiling gives exactly the repeated pattern, trimmed as the design asks: `cut` keeps all of a strut's grid points that are inside, if there are at least two, and `drop` keeps just the struts whose ends are both inside.
- The lattice has every one of those struts that connects to the base through shared points, and no others. Struts that cross between grid points share none. The count of loose struts is the number that were left out.
- Both ends of every strut are inside the shape. Which points are inside is proved for a box, a cylinder, and the bottom and top of a cone. A cone's sloping side is only tested.
- The points in midair are all found, and a sample that has one is never ready. It's ready, and its status is the word READY, exactly when it has a strut, isn't short, and has no point in midair and no strut that's judged too flat.
- A short sample is never ready, and no other sample is judged short. That its sheet says why is only tested.
- An upright strut is never judged too flat, and a level one above the base always is, unless the limit is level too. The angles in between, and converting the limit from degrees, are only tested.
- The diameter is the first one given at the base, the last one at the top, and never outside the range given. Its value in between is only tested.

These are proved of a whole run:

- Each sample is built from the shape and the thickness that its name says, with the design's other settings. That no sample is skipped is only tested.
- A design with a shape that counts as more than 5,000,000 struts is refused before its cell or any sample is built, and before anything is written. That check refuses no other design. Working out the count, and which shape the message names, are only tested.
- It never exits with 0 after writing a sample that isn't ready. When it gives each of the other codes is only tested.
- It changes the disk only by one call to Stet's library, to save a folder, and never lets that call replace a folder that's in use. That the folder then appears whole or not at all is the library's job. It's tested here against kills, power cuts, disk faults and a second run at the same time.

The proofs stop before the text. The rest of reading the design, the weight, and all that's printed or written are only tested, including where the status appears:

- A separate plain model is compared with generated families of up to three shapes in two thicknesses, with cells of up to 4 steps a side and shapes of up to 6. That covers the exit code, the lines that are printed, every column of both CSV files, and the sheet's verdict, reasons, cell size, size as built, diameters, counts and lists of faults. For each drawing, it covers the heading and how many struts and faults are shown.
- In those families, a sheet's weight has to be its volume times the density, and the volume no more than that of all its rods. The volume itself is compared with known formulas for a few designs, and with a rough, separate measurement for generated ones.
- The rest of the sheet, and where things are in a drawing, are tested on examples.
