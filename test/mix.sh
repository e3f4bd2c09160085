#!/bin/sh
# Runs the benchmark's jobs at their full size. The digests are of the plain solver's answers, which
# take it about twenty minutes, so they have to be made again if bench/jobs.stet draws other jobs.
set -eu

stet build bench/mix.stet -o tmp/test_mix

{
  tmp/test_mix 200 truck projects
  tmp/test_mix 15 barge video_exact payment_met payment_unmet
  tmp/test_mix 2000 video_loose
  tmp/test_mix 3 video_tight
  tmp/test_mix 100 promised_truck
  tmp/test_mix 5 promised_barge every_stream_exact
  tmp/test_mix 500 every_stream_loose
} > tmp/test_mix.out

diff - tmp/test_mix.out <<END
truck: 8118549497801632870
projects: 17727442475522628161
barge: 17481545710985039788
video_exact: 16034717004570665232
payment_met: 12598153565519143334
payment_unmet: 3380287275729197309
video_loose: 3376561534301817374
video_tight: 14040713904216047963
promised_truck: 15695885454618789536
promised_barge: 11075509574987002118
every_stream_exact: 5428462295235334585
every_stream_loose: 4341683776320254906
END

# This takes about two seconds, and would take hours if the jobs fell back on the table.
timeout 60 tmp/test_mix 1000
