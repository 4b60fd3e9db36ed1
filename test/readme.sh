#!/bin/sh
# Runs each program in README.md, and compares what it prints with the text that's shown after it.

set -eu
folder=tmp/readme
rm -rf "$folder"
mkdir -p "$folder"
trap 'rm -rf "$folder"' EXIT

# Inside the package, it's imported by its own name.
sed 's|^import fair/paradoxes|import paradoxes|' README.md | awk -v folder="$folder" '
  /^```stet$/ { file = folder "/example" ++count ".stet"; next }
  /^```text$/ { file = folder "/example" count ".txt"; next }
  /^```$/ { file = ""; next }
  file { print > file }
'

# The first program exits with 1, since its rule is unfair. One that doesn't build prints nothing.
for program in "$folder"/*.stet; do
  stet run "$program" | diff "${program%.stet}.txt" -
done
