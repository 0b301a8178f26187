#!/bin/sh
# Builds a sample far larger than a test piece, and one at the largest numbers that a design allows.
set -eu

# Prints a body-centered design, given the grid step, the cell's side, the shape and the diameters.
design() {
  cat <<END
{"grid_mm": $1, "material": {"name": "316L", "density_g_cm3": 8}, "min_angle_degrees": 35,
 "cell": {"size": [$2, $2, $2],
  "points": {"a": [0, 0, 0], "b": [$2, 0, 0], "c": [$2, $2, 0], "d": [0, $2, 0],
   "e": [0, 0, $2], "f": [$2, 0, $2], "g": [$2, $2, $2], "h": [0, $2, $2]},
  "struts": [["a", "g"], ["b", "h"], ["c", "e"], ["d", "f"]]},
 "shapes": {"s": $3}, "thickness_mm": {"t": $4}}
END
}

# 40 x 40 x 40 cells have 8 struts each, and a point at each corner and each center.
design 0.5 4 '{"type": "box", "width": 160, "depth": 160, "height": 160}' '[0.6, 0.3]' > many.json
"$PROGRAM" many.json many
[ "$(wc -l < many/s_t/struts.csv)" -eq $((8 * 40 * 40 * 40 + 1)) ]
[ "$(wc -l < many/s_t/points.csv)" -eq $((41 * 41 * 41 + 40 * 40 * 40 + 1)) ]
[ -f many/s_t/layer-40.svg ]

# The diagonals start outside the cone, so what's left of them doesn't reach the base.
cone='{"type": "cone", "bottom_diameter": 1000000, "top_diameter": 0, "height": 1000000}'
design 1000 1000000 "$cone" '[1000, 0.001]' > vast.json
code=0
"$PROGRAM" vast.json vast || code=$?
[ "$code" = 1 ]
grep -q 'Loose struts removed  8$' vast/s_t/sheet.txt
