#!/bin/sh
# Checks bench/quick_in_any_form.stet's problems, which are too large for a test. Each kind takes a
# few seconds.
set -eu

stet build bench/quick_in_any_form.stet -o tmp/test_quick_in_any_form

timeout 100 tmp/test_quick_in_any_form repeated_items 30
timeout 100 tmp/test_quick_in_any_form repeated_groups 12
timeout 100 tmp/test_quick_in_any_form full_loads 50
timeout 100 tmp/test_quick_in_any_form met_sums 50
timeout 100 tmp/test_quick_in_any_form with_fees 100
timeout 100 tmp/test_quick_in_any_form tolerances 10
