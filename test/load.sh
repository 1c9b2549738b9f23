#!/bin/sh
# Plays the whole load on optimized code, with this processor's own vector instructions and on all
# its cores. load-interval-only.expected is what the package printed when it had only the plain
# interpreter. The reports in load.expected came from a call of measure_now at each moment.
set -e
mkdir -p tmp
stet build bench/load.stet -o tmp/load-test
tmp/load-test --interval-only > tmp/load-test-interval-only.out &
tmp/load-test > tmp/load-test.out
wait $!
diff test/load-interval-only.expected tmp/load-test-interval-only.out
diff test/load.expected tmp/load-test.out
