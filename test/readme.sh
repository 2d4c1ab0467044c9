#!/bin/sh
# Builds each of README.md's programs in a project of its own, as a user would, and checks that it
# prints the indented lines that follow it there.
set -eu

package=$(pwd)
work=$(mktemp -d)
trap 'rm -r "$work"' EXIT

# A program is a block of Stet that begins with an import.
awk -v work="$work" '
  /^```stet$/ { getline; if (/^import /) { count++; part = "code" } }
  part == "code" && /^```$/ { part = "output"; next }
  part == "code" { print > (work "/" count ".program"); next }
  part == "output" && /^    / { print substr($0, 5) > (work "/" count ".expected"); next }
  /./ { part = "" }
' README.md

stet new "$work/user" tool empty
cd "$work/user"
stet add "$package" lab/qubits
for program in "$work"/*.program; do
  cp "$program" src/main.stet
  stet build -o "$work/example"
  "$work/example" > "$work/printed"
  diff "${program%.program}.expected" "$work/printed"
done
