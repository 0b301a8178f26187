#!/bin/sh
# Lays out samples that are exactly at the limit on struts for a plate.
set -eu

# Prints a design, given the cell's struts and the sides of its box.
design() {
  cat <<END
{"grid_mm": 0.5, "material": {"name": "316L", "density_g_cm3": 8}, "min_angle_degrees": 35,
 "cell": {"size": [2, 2, 2], "points": {"a": [0, 0, 0], "b": [0, 0, 2]}, "struts": [$1]},
 "shapes": {"tower": {"type": "box", "width": $2, "depth": $2, "height": $3}},
 "thickness_mm": {"t": [0.3]}, "plate": {"size_mm": [110, 110, 100], "gap_mm": 2}}
END
}

# Builds a design, whose posts have that many points in each row and that many struts each.
check() {
  [ "$("$PROGRAM" design.json family)" = "tower_t: READY on plate 1 at (0, 0) mm" ]
  [ "$(cd family && echo * plate-1/*)" = "plate-1 tower_t plate-1/map.svg plate-1/tower_t.stl" ]

  # A rod has 28 triangles and a ball has 20. On the plate they have 30 and 18.
  stl=family/plate-1/tower_t.stl
  triangles=$(($1 * $1 * ($2 * 48 + 20)))
  [ "$(od -An -tu4 -j80 -N4 "$stl")" -eq "$triangles" ]
  [ "$(wc -c < "$stl")" -eq $((84 + 50 * triangles)) ]
  rm -r family
}

# The same post is listed 100 times, so 10 x 10 x 50 cells count as 500,000 struts.
design "$(seq 100 | sed 's/.*/["a", "b"]/' | paste -sd, -)" 20 100 > design.json
check 11 50

# So do 100 x 100 x 50 cells with one post. This file is 1.2 GB.
design '["a", "b"]' 200 100 > design.json
check 101 50
