#!/bin/sh
# Checks the speed of the optimized build. The program fails if a step is too slow, and what it
# prints shows that the step did its work.
set -eu

work=$(mktemp -d)
trap 'rm -r "$work"' EXIT
stet build bench/speed.stet -o "$work/speed"

# Times on one core are the steadiest, since the other scripts run beside this one.
STET_CORES=1 "$work/speed" > "$work/steps"
diff - "$work/steps" <<END
read a term after half turns: 1
abandon beside a large group: 66 collections, 990 measured
trace circuits of every kind: 4532 kept
run a circuit that's a root: 42857 collections, 299999 measured, 8192 bytes
run a circuit that's a root: 42857 collections, 299999 measured, 8192 bytes
8 chances are the same
END
