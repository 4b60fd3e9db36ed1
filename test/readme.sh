#!/bin/sh
# Adds the package to a new project as README.md says, runs each program on that page there, and
# compares what it prints with the text that's shown after it.

set -eu
package=$PWD
project=$(mktemp -d)
trap 'rm -rf "$project"' EXIT
cd "$project"

stet new . tool empty --name readme
stet add "$package" fair/paradoxes

mkdir shown
awk '
  /^```stet$/ { file = "shown/example" ++count ".stet"; next }
  /^```text$/ { file = "shown/example" count ".txt"; next }
  /^```$/ { file = ""; next }
  file { print > file }
' "$package/README.md"

# The first program exits with 1, since its rule is unfair. One that doesn't build prints nothing.
for program in shown/*.stet; do
  stet run "$program" | diff "${program%.stet}.txt" -
done
