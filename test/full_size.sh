#!/bin/sh
# Runs the optimized build on an array of 256 MB and on a million small groups. Other tests run on
# one thread and without vector instructions, so this is what tries those.
set -eu

work=$(mktemp -d)
trap 'rm -r "$work"' EXIT
stet build bench/main.stet -o "$work/bench"

STET_CORES=1 "$work/bench" 24 > "$work/one_core"
"$work/bench" 24 > "$work/all_cores"

# The chance and the gaps are printed with all of their digits, so this shows that the cores change
# no rounding.
cmp "$work/one_core" "$work/all_cores"

grep -v -e chance -e gaps "$work/all_cores" > "$work/results"
diff - "$work/results" <<END
14 measured, 268435456 bytes
fidelity 1.000000000000 in 65536 bytes
2097321 of 2097321 readings agree
1000000 measured, 32000000 bytes
END
