#!/bin/sh
# Tests the output and exit codes of the built program, $PROGRAM. It runs in an empty folder.
set -eu

# Runs a command, saves what it prints in the files out and err, and checks its exit code.
expect_exit() {
  expected_code=$1
  shift
  code=0
  "$@" > out 2> err || code=$?
  if [ "$code" != "$expected_code" ]; then
    echo "$*: expected exit code $expected_code, but got $code: $(cat err)"
    exit 1
  fi
}

expect_text() {
  grep -qF -- "$2" "$1" || { echo "expected '$2' in $1, but got: $(cat "$1")"; exit 1; }
}

examples=$(dirname "$0")/../examples

expect_exit 1 "$PROGRAM" "$examples/body-centered.json" family
cat > expected <<'END'
cube_even: READY
cube_taper: READY
puck_even: NOT READY
puck_taper: NOT READY
funnel_even: NOT READY
funnel_taper: NOT READY
END
diff expected out

# The cube has 4 x 4 x 4 cells of 8 half diagonals, and 5 x 5 posts in 4 pieces each.
[ "$(wc -l < family/cube_even/struts.csv)" = 613 ]

# The round shapes only fail because of the stubs that cutting leaves.
sed 's/"cut"/"drop"/' "$examples/body-centered.json" > dropped.json
expect_exit 0 "$PROGRAM" dropped.json dropped
sed 's/"cut"/"cut", "prune": true/' "$examples/body-centered.json" > pruned.json
expect_exit 0 "$PROGRAM" pruned.json pruned

# The cube has no stubs, so pruning only adds a row to its sheet.
diff -r -x sheet.txt family/cube_taper pruned/cube_taper
grep -v '^Struts pruned  *0$' pruned/cube_taper/sheet.txt | diff family/cube_taper/sheet.txt -

# An empty folder will do, but one that holds a family is left just as it was.
mkdir empty
expect_exit 1 "$PROGRAM" "$examples/body-centered.json" empty
expect_exit 3 "$PROGRAM" dropped.json empty
diff -r family empty

# Losing the status lines is reported whatever the verdicts, and the family is still whole.
without_room() { "$@" > /dev/full; }
expect_exit 101 without_room "$PROGRAM" dropped.json all-ready
echo "The program couldn't write its standard output." > complaint
diff complaint err
diff -r dropped all-ready
expect_exit 101 without_room "$PROGRAM" "$examples/body-centered.json" some-ready
diff complaint err
diff -r family some-ready

# A reader that has closed its pipe ends the run quietly, even if SIGPIPE is ignored.
mkfifo pipe
without_reader() (
  trap '' PIPE
  exec 3<> pipe > pipe 3<&-
  "$@"
)
expect_exit 141 without_reader "$PROGRAM" "$examples/body-centered.json" unread
[ ! -s err ]
diff -r family unread

expect_exit 2 "$PROGRAM" dropped.json
expect_exit 2 "$PROGRAM" missing elsewhere
expect_text err 'no such file or folder'

expect_exit 0 "$PROGRAM" --help
expect_text out usage
