#!/bin/sh
# Checks bench/drawn.stet's problems, which are too large for a test. Each kind takes a few seconds.
set -eu

stet build bench/drawn.stet -o tmp/test_drawn

timeout 100 tmp/test_drawn repeated_items 30
timeout 100 tmp/test_drawn repeated_groups 12
timeout 100 tmp/test_drawn full_loads 50
timeout 100 tmp/test_drawn met_sums 50
timeout 100 tmp/test_drawn with_fees 100
timeout 100 tmp/test_drawn tolerances 10
