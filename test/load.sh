#!/bin/sh
# Plays the whole load on optimized code, with this processor's own vector instructions and on all
# its cores. load.expected is what the package printed when it had only the plain interpreter.
set -e
mkdir -p tmp
stet build bench/load.stet -o tmp/load-test
tmp/load-test > tmp/load-test.out
diff test/load.expected tmp/load-test.out
