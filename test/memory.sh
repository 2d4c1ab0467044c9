#!/bin/sh
# Checks the memory that the optimized build really holds. The program fails if its peak is too far
# over what it needs, and what it prints shows that it did fill its limit.
set -eu

if [ ! -r /proc/self/status ]; then
  echo "this system doesn't report a process's peak memory" > "$SKIP_FILE"
  exit 0
fi

work=$(mktemp -d)
trap 'rm -r "$work"' EXIT
stet build bench/memory.stet -o "$work/memory"

# Each thread has spare blocks of its own, so the number of cores is fixed.
for cores in 1 4; do
  STET_CORES=$cores "$work/memory" > "$work/steps"
  diff - "$work/steps" <<END
abandon five million checks: at most 3640 qubits, 0 measured
run two million seeds: the mean is 1000000.500000
trace a circuit that's doubled 28 times: kept 1 and 0
trace a circuit that's doubled 21 times: kept 100 and 1
trace objects that share their links: kept 3000
0 y and the rest x: 1.000000000000
2 y and the rest x: -1.000000000000
the ends' matrix: 0.5+0i 0+0i 0+0i 0+0i 0+0i 0+0i 0+0i 0+0i 0+0i 0+0i 0+0i 0+0i 0+0i 0+0i 0+0i 0.5+0i
read with seed 1: 256 MB in use
0 y and the rest x: 1.000000000000
2 y and the rest x: -1.000000000000
the ends' matrix: 0.5+0i 0+0i 0+0i 0+0i 0+0i 0+0i 0+0i 0+0i 0+0i 0+0i 0+0i 0+0i 0+0i 0+0i 0+0i 0.5+0i
read with seed 2: 256 MB in use
reset qubit 0: 134217760 bytes in use
its chance is 0, and 23 others are still 1
reset qubit 8: 134217760 bytes in use
its chance is 0, and 23 others are still 1
reset qubit 23: 134217760 bytes in use
its chance is 0, and 23 others are still 1
build one group: 256 MB in use
remove bit 0: 128 MB in use
build a second group in the half that it freed: 256 MB in use
abandon that, and grow the first again: 256 MB in use
remove bit 8: 128 MB in use
build a second group in the half that it freed: 256 MB in use
abandon that, and grow the first again: 256 MB in use
remove bit 23: 128 MB in use
build a second group in the half that it freed: 256 MB in use
abandon that, and grow the first again: 256 MB in use
measure a qubit: 128 MB in use
abandon it all, and build groups that are smaller than a page: 256 MB in use
END
done
