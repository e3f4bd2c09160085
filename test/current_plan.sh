#!/bin/sh
# Passes plans for 800,000 kinds of cargo and for 200,000 streams. This takes a few seconds, and
# would take hours if checking a plan compared the items with each other.
set -eu

stet build bench/current_plan.stet -o tmp/test_current_plan
timeout 60 tmp/test_current_plan 400 > tmp/test_current_plan.out

diff - tmp/test_current_plan.out <<END
freight: kept
freight with requirements: kept
video: kept
video with requirements: kept
END
