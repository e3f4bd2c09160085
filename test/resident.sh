#!/bin/sh
# Asks the system how much each of bench/resident.stet's calls takes. A process has only one peak, so
# each has a run of its own. The system's count is only good to about a megabyte.
set -eu

stet build bench/resident.stet -o tmp/test_resident

status=0
for seed in $(seq 0 39); do
  report=$(tmp/test_resident "$seed")
  echo "problem $seed took ${report#* } bytes of ${report% *}"
  test "${report#* }" -le $((${report% *} + 1000000)) || status=1
done

exit $status
