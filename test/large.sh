#!/bin/sh
# Builds samples far larger than a test piece, with and without pruning, one at the largest numbers
# that a design allows, and one at the limit on struts.
set -eu
. "$(dirname "$0")/helpers.sh"

# Prints a block that is 40 cells deep and high, given its width and any more settings.
block() {
  width=$1
  shift
  design grid_mm=0.5 cell="$(body_centered 4)" shapes="{\"s\": $(box "$width" 160 160)}" \
    thickness_mm='{"t": [0.6, 0.3]}' "$@"
}

# 40 x 40 x 40 cells have 8 struts each, and a point at each corner and each center.
block 160 > many.json
expect_exit 0 "$PROGRAM" many.json many
expect_rows many/s_t/struts.csv $((8 * 40 * 40 * 40))
expect_rows many/s_t/points.csv $((41 * 41 * 41 + 40 * 40 * 40))
[ -f many/s_t/layer-40.svg ] || fail "the top layer has no drawing"

# One more step of width gives each cell on that side four stubs, and two of them hang.
block 161 prune=true > stubs.json
expect_exit 0 "$PROGRAM" stubs.json stubs
expect_rows stubs/s_t/struts.csv $((8 * 40 * 40 * 40 + 2 * 40 * 40))
expect_line stubs/s_t/sheet.txt 'Struts pruned         3,200'

# Each of 250,000 rows stands on a hook that hangs from the one below, so only the first post
# is left.
hooked='{"size": [4, 4, 4], "struts": [["foot", "head"], ["head", "hook"], ["hook", "next"]],
  "points": {"foot": [0, 0, 0], "head": [0, 0, 3], "hook": [1, 0, 2], "next": [0, 0, 4]}}'
design grid_mm=1 cell="$hooked" shapes="{\"s\": $(box 3 3 1000000)}" thickness_mm='{"t": [0.5]}' \
  prune=true layer_height=1000000 > tower.json
expect_exit 1 "$PROGRAM" tower.json tower
expect_line tower/s_t/sheet.txt 'Struts pruned         749,999'
expect_line tower/s_t/sheet.txt '- Pruning took 749,999 of the 750,000 struts.'

# The diagonals start outside the cone, so what's left of them doesn't reach the base.
cone='{"type": "cone", "bottom_diameter": 1000000, "top_diameter": 0, "height": 1000000}'
design grid_mm=1000 cell="$(body_centered 1000000)" shapes="{\"s\": $cone}" \
  thickness_mm='{"t": [1000, 0.001]}' > vast.json
expect_exit 1 "$PROGRAM" vast.json vast
expect_line vast/s_t/sheet.txt 'Loose struts removed  8'

# Prints a design that's too thin to keep any strut, given its shape's name and depth.
ribbon() {
  cell='{"size": [2, 2, 2], "points": {"a": [0, 0, 0], "b": [2, 2, 2]}, "struts": [["a", "b"]]}'
  design grid_mm=1 cell="$cell" shapes="{\"$1\": $(box 1 "$2" 2000)}" thickness_mm='{"t": [0.5]}' \
    trim='"drop"' layer_height=2000
}

# 1 x 5000 x 1000 cells are exactly at the limit.
ribbon edge 10000 > edge.json
expect_exit 1 "$PROGRAM" edge.json edge
expect_only out 'edge_t: NOT READY'

# One more step is refused, and leaves nothing behind.
ribbon ribbon 10001 > ribbon.json
mkdir refused
expect_exit 2 "$PROGRAM" ribbon.json refused/family
expect_empty out
expect_equal "files left by a refusal" "$(ls -A refused)" ""
expect_text err '"shapes.ribbon": is too large: it counts as 5,001,000 struts'
