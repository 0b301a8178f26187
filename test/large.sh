#!/bin/sh
# Builds samples far larger than a test piece, with and without pruning, one at the largest numbers
# that a design allows, and one at the limit on struts.
set -eu

# Prints a body-centered design, given the grid step, the cell's side, the shape and the diameters.
design() {
  cat <<END
{"grid_mm": $1, "material": {"name": "316L", "density_g_cm3": 8}, "min_angle_degrees": 35,
 "cell": {"size": [$2, $2, $2],
  "points": {"a": [0, 0, 0], "b": [$2, 0, 0], "c": [$2, $2, 0], "d": [0, $2, 0],
   "e": [0, 0, $2], "f": [$2, 0, $2], "g": [$2, $2, $2], "h": [0, $2, $2]},
  "struts": [["a", "g"], ["b", "h"], ["c", "e"], ["d", "f"]]},
 "shapes": {"s": $3}, "thickness_mm": {"t": $4}}
END
}

# 40 x 40 x 40 cells have 8 struts each, and a point at each corner and each center.
design 0.5 4 '{"type": "box", "width": 160, "depth": 160, "height": 160}' '[0.6, 0.3]' > many.json
"$PROGRAM" many.json many
[ "$(wc -l < many/s_t/struts.csv)" -eq $((8 * 40 * 40 * 40 + 1)) ]
[ "$(wc -l < many/s_t/points.csv)" -eq $((41 * 41 * 41 + 40 * 40 * 40 + 1)) ]
[ -f many/s_t/layer-40.svg ]

# One more step of width gives each cell on that side four stubs, and two of them hang.
sed 's/"width": 160/"width": 161/; s/"grid_mm"/"prune": true, &/' many.json > stubs.json
"$PROGRAM" stubs.json stubs
[ "$(wc -l < stubs/s_t/struts.csv)" -eq $((8 * 40 * 40 * 40 + 2 * 40 * 40 + 1)) ]
grep -q 'Struts pruned  *3,200$' stubs/s_t/sheet.txt

# Each of 250,000 rows stands on a hook that hangs from the one below, so only the first post
# is left.
cat > tower.json <<END
{"grid_mm": 1, "material": {"name": "316L", "density_g_cm3": 8}, "min_angle_degrees": 35,
 "cell": {"size": [4, 4, 4], "struts": [["foot", "head"], ["head", "hook"], ["hook", "next"]],
  "points": {"foot": [0, 0, 0], "head": [0, 0, 3], "hook": [1, 0, 2], "next": [0, 0, 4]}},
 "shapes": {"s": {"type": "box", "width": 3, "depth": 3, "height": 1000000}},
 "thickness_mm": {"t": [0.5]}, "prune": true, "layer_height": 1000000}
END
code=0
"$PROGRAM" tower.json tower || code=$?
[ "$code" = 1 ]
grep -q 'Struts pruned  *749,999$' tower/s_t/sheet.txt
grep -qx -- '- Pruning took 749,999 of the 750,000 struts.' tower/s_t/sheet.txt

# The diagonals start outside the cone, so what's left of them doesn't reach the base.
cone='{"type": "cone", "bottom_diameter": 1000000, "top_diameter": 0, "height": 1000000}'
design 1000 1000000 "$cone" '[1000, 0.001]' > vast.json
code=0
"$PROGRAM" vast.json vast || code=$?
[ "$code" = 1 ]
grep -q 'Loose struts removed  8$' vast/s_t/sheet.txt

# Prints a design that's too thin to keep any strut, given its shape's name and depth.
ribbon() {
  cat <<END
{"grid_mm": 1, "material": {"name": "316L", "density_g_cm3": 8}, "min_angle_degrees": 35,
 "cell": {"size": [2, 2, 2], "points": {"a": [0, 0, 0], "b": [2, 2, 2]}, "struts": [["a", "b"]]},
 "shapes": {"$1": {"type": "box", "width": 1, "depth": $2, "height": 2000}},
 "thickness_mm": {"t": [0.5]}, "trim": "drop", "layer_height": 2000}
END
}

# 1 x 5000 x 1000 cells are exactly at the limit.
ribbon edge 10000 > edge.json
code=0
"$PROGRAM" edge.json edge > out || code=$?
[ "$code" = 1 ]
[ "$(cat out)" = "edge_t: NOT READY" ]

# One more step is refused, and leaves nothing behind.
ribbon ribbon 10001 > ribbon.json
mkdir refused
code=0
"$PROGRAM" ribbon.json refused/family > out 2> err || code=$?
[ "$code" = 2 ]
[ ! -s out ]
[ -z "$(ls -A refused)" ]
grep -qF '"shapes.ribbon": is too large: it counts as 5,001,000 struts' err
