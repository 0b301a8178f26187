#!/bin/sh
# Lays out samples that are exactly at the limit on struts for a plate.
set -eu
. "$(dirname "$0")/helpers.sh"

# Prints a design, given the cell's struts, and the side and the height of its box.
tower() {
  cell="{\"size\": [2, 2, 2], \"points\": {\"a\": [0, 0, 0], \"b\": [0, 0, 2]}, \"struts\": [$1]}"
  design grid_mm=0.5 cell="$cell" shapes="{\"tower\": $(box "$2" "$2" "$3")}" \
    thickness_mm='{"t": [0.3]}' plate='{"size_mm": [110, 110, 100], "gap_mm": 2}'
}

# Builds design.json, given how many posts it has in each row, and how many struts in each post.
check() {
  expect_exit 0 "$PROGRAM" design.json family
  expect_only out 'tower_t: READY on plate 1 at (0, 0) mm'
  expect_equal "the family's files" "$(cd family && echo * plate-1/*)" \
    'plate-1 tower_t plate-1/map.svg plate-1/tower_t.stl'

  # A rod has 28 triangles and a ball has 20. On the plate they have 30 and 18.
  stl=family/plate-1/tower_t.stl
  triangles=$(($1 * $1 * ($2 * 48 + 20)))
  expect_equal "the count in $stl" $(($(od -An -tu4 -j80 -N4 "$stl"))) "$triangles"
  expect_equal "bytes in $stl" $(($(wc -c < "$stl"))) $((84 + 50 * triangles))
  rm -r family
}

# The same post is listed 100 times, so 10 x 10 x 50 cells count as 500,000 struts.
tower "$(seq 100 | sed 's/.*/["a", "b"]/' | paste -sd, -)" 20 100 > design.json
check 11 50

# So do 100 x 100 x 50 cells with one post. This file is 1.2 GB.
tower '["a", "b"]' 200 100 > design.json
check 101 50
