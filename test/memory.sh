#!/bin/sh
# Checks a receiver's peak memory against the figure that README.md says to allow. Each run is a
# process of its own.
#
# The figure rests on the proved count of shards, and on measuring what each one costs:
# - The allocator rounds a shard up, by as much as half. One of 1,361 bytes takes 2,048.
# - When sizes change, shards that are freed leave gaps that longer ones can't use.
# - The packets that a call returns are copies, and one call can return a whole window.
# - A repair needs room for about three more blocks, and `12 * m + 250` is bookkeeping.
# Together those came to about three limits for each packet, in the worst runs that a search could
# find. The fourth is a margin.
set -e
work=$(mktemp -d)
trap 'rm -rf "$work"' EXIT
stet build bench/memory.stet -o "$work/memory"

figure=$(sed -n 's/.*llow `\([^`]*\)` bytes, and [a-z ]*\([0-9]*\) MB.*/\1 + \2 * 1e6/p' README.md)
test -n "$figure"

# Takes bench/memory.stet's arguments.
status=0
check() {
  peak=$("$work/memory" "$@")
  awk -v k="$1" -v m="$2" -v limit="$3" -v window="$4" -v peak="$peak" -v run="$*" "BEGIN {
    allowed = $figure
    over = peak > allowed
    printf \"%s %s: %.1f MB of %.1f\n\", over ? \"OVER\" : \"ok\", run, peak / 1e6, allowed / 1e6
    exit over
  }" || status=1
}

check 10 1 1400 65536 stall
check 1 1 1389 65536 stall
check 8 4 4096 16384 ramp 32768 4 989 3956
check 8 4 3000 16384 ramp 16384 100 28 2860

# Limits across the whole range, and those whose packets the allocator rounds up the most. The
# windows are large enough that the figure's fixed part can't hide much.
for limit in 45 70 110 170 260 365 557 725 861 1069 1405 1472 2093 3000 5000 9000 20000 65507; do
  window=$((30000000 / limit < 65536 ? 30000000 / limit : 65536))
  for code in "1 0" "2 1" "3 2"; do
    check $code $limit $window stall
    check $code $limit $window scatter
    check $code $limit $window draw $limit 4
  done
done

# Slots for many parities.
check 2 57 253 65536 collect
check 2 253 1037 16384 collect

# Small windows, where repairs and remembered schedules count for most.
check 10 4 1472 256 draw 1 100
check 64 64 16300 64 draw 2 600
check 128 127 65507 128 draw 3 300
check 200 55 65507 200 draw 4 20
check 254 1 65507 508 stall
exit $status
