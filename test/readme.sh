#!/bin/sh
# Checks that README.md's first example runs as it's shown.
set -eu
. "$(dirname "$0")/helpers.sh"

project=$(cd "$(dirname "$0")/.." && pwd)
sed -n '/^## A first run$/,/^## /p' "$project/README.md" > section

sed -n '/^```json$/,/^```$/p' section | grep -v '^```' > design
expect_same "$project/examples/first.json" design

# The commands and what they print are the indented lines after the design. Blank ones are ignored.
sed -n '/^```$/,$s/^    //p' section > shown
sed -n 's/^\$ //p' shown > commands
expect_line commands 'out/lattice examples/first.json family'

mkdir out
ln -s "$PROGRAM" out/lattice
ln -s "$project/examples" examples
while read -r command; do
  echo "\$ $command"
  LC_ALL=C $command || fail "$command: exit code $?"
done < commands > printed

grep -v '^$' printed > printed-lines
expect_same shown printed-lines
