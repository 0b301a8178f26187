#!/bin/sh
# Tests the output and exit codes of the built tool, on examples/body-centered.json.
set -eu
. "$(dirname "$0")/helpers.sh"

example=$(dirname "$0")/../examples/body-centered.json

expect_exit 1 "$PROGRAM" "$example" family
expect_only out 'cube_even: READY
cube_taper: READY
puck_even: NOT READY
puck_taper: NOT READY
funnel_even: NOT READY
funnel_taper: NOT READY'

# The cube has 4 x 4 x 4 cells of 8 half diagonals, and 5 x 5 posts in 4 pieces each.
expect_rows family/cube_even/struts.csv 612

# Prints the example's design, with any more settings. The first run shows that it's the same.
example_with() {
  design grid_mm=0.5 cell="$(body_centered 8 '["a", "e"]')" layer_height=4 \
    thickness_mm='{"even": [0.6], "taper": [0.9, 0.4]}' shapes='{
      "cube": {"type": "box", "width": 32, "depth": 32, "height": 32},
      "puck": {"type": "cylinder", "diameter": 48, "height": 24},
      "funnel": {"type": "cone", "bottom_diameter": 24, "top_diameter": 48, "height": 32}}' "$@"
}
example_with > same.json
expect_exit 1 "$PROGRAM" same.json same
expect_same family same

# The round shapes only fail because of the stubs that cutting leaves.
example_with trim='"drop"' > dropped.json
expect_exit 0 "$PROGRAM" dropped.json dropped
example_with prune=true > pruned.json
expect_exit 0 "$PROGRAM" pruned.json pruned

# The cube has no stubs, so pruning only adds a row to its sheet.
expect_same -x sheet.txt family/cube_taper pruned/cube_taper
grep -v '^Struts pruned  *0$' pruned/cube_taper/sheet.txt > other-rows
expect_same family/cube_taper/sheet.txt other-rows

# An empty folder will do, but one that holds a family is left just as it was.
mkdir empty
expect_exit 1 "$PROGRAM" "$example" empty
expect_exit 3 "$PROGRAM" dropped.json empty
expect_same family empty

# Losing the status lines is reported whatever the verdicts, and the family is still whole.
without_room() { "$@" > /dev/full; }
complaint="The program couldn't write its standard output."
expect_exit 101 without_room "$PROGRAM" dropped.json all-ready
expect_only err "$complaint"
expect_same dropped all-ready
expect_exit 101 without_room "$PROGRAM" "$example" some-ready
expect_only err "$complaint"
expect_same family some-ready

# A reader that has closed its pipe ends the run quietly, even if SIGPIPE is ignored.
mkfifo pipe
without_reader() (
  trap '' PIPE
  exec 3<> pipe > pipe 3<&-
  "$@"
)
expect_exit 141 without_reader "$PROGRAM" "$example" unread
expect_empty err
expect_same family unread

expect_exit 2 "$PROGRAM" dropped.json
expect_exit 2 "$PROGRAM" missing elsewhere
expect_text err 'no such file or folder'

expect_exit 0 "$PROGRAM" --help
expect_text out usage
