#!/bin/sh
# Tests and .stet scripts aren't optimized, so this is the one check that runs the vector code.
set -e
stet build tests/worst_cases.stet -o tmp/worst_cases
tmp/worst_cases
