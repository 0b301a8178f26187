# What the scripts in this folder share. Each runs in an empty folder, with the built tool's path in
# PROGRAM.

fail() {
  echo "$0: $*" >&2
  exit 1
}

# Runs a command, saves what it prints in the files out and err, and checks its exit code.
expect_exit() {
  expected_code=$1
  shift
  code=0
  "$@" > out 2> err || code=$?
  [ "$code" = "$expected_code" ] ||
    fail "$*: expected exit code $expected_code, but got $code: $(cat err)"
}

# Takes what's being checked, what was found, and what was expected.
expect_equal() {
  [ "$2" = "$3" ] || fail "$1: expected '$3', but got '$2'"
}

expect_text() {
  grep -qF -- "$2" "$1" || fail "expected '$2' in $1, but got: $(head -n 30 "$1")"
}

# One of the file's lines is exactly this.
expect_line() {
  grep -qxF -- "$2" "$1" || fail "expected the line '$2' in $1, but got: $(head -n 30 "$1")"
}

# The file holds just this text and a newline.
expect_only() {
  printf '%s\n' "$2" | diff - "$1" || fail "$1 isn't as expected"
}

expect_empty() {
  [ ! -s "$1" ] || fail "expected nothing in $1, but got: $(head -n 30 "$1")"
}

# Compares two files or folders, and takes diff's options.
expect_same() {
  diff -r "$@" || fail "expected no difference: $*"
}

# A CSV file has this many rows below its heading.
expect_rows() {
  expect_equal "rows in $1" $(($(wc -l < "$1") - 1)) "$2"
}

# Prints a design in the example's material and for its printer. Each argument is one more setting,
# as NAME=JSON.
design() {
  printf '{"material": {"name": "Ti-6Al-4V", "density_g_cm3": 4.43}, "min_angle_degrees": 35'
  for setting; do printf ',\n "%s": %s' "${setting%%=*}" "${setting#*=}"; done
  printf '}\n'
}

# Prints a box, given its width, depth and height.
box() {
  echo "{\"type\": \"box\", \"width\": $1, \"depth\": $2, \"height\": $3}"
}

# Prints a body-centered cell, given its side and any more struts between its corners.
body_centered() {
  cat <<END
{"size": [$1, $1, $1],
  "points": {"a": [0, 0, 0], "b": [$1, 0, 0], "c": [$1, $1, 0], "d": [0, $1, 0],
   "e": [0, 0, $1], "f": [$1, 0, $1], "g": [$1, $1, $1], "h": [0, $1, $1]},
  "struts": [["a", "g"], ["b", "h"], ["c", "e"], ["d", "f"]${2:+, $2}]}
END
}
