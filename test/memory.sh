#!/bin/sh
# Checks a receiver's peak memory against the figure that README.md says to allow. Each run is a
# process of its own.
set -e
work=$(mktemp -d)
trap 'rm -rf "$work"' EXIT
stet build bench/memory.stet -o "$work/memory"

figure=$(sed -n 's/.*llow `\([^`]*\)` bytes, and [a-z ]*\([0-9]*\) MB.*/\1 + \2 * 1e6/p' README.md)
test -n "$figure"

# Takes bench/memory.stet's arguments.
status=0
check() {
  peak=$("$work/memory" "$@")
  awk -v k="$1" -v m="$2" -v limit="$3" -v window="$4" -v peak="$peak" -v run="$*" "BEGIN {
    allowed = $figure
    over = peak > allowed
    printf \"%s %s: %.1f MB of %.1f\n\", over ? \"OVER\" : \"ok\", run, peak / 1e6, allowed / 1e6
    exit over
  }" || status=1
}

check 10 1 1400 65536 stall
check 1 1 1389 65536 stall
check 8 4 4096 16384 ramp 32768 4 989 3956
check 8 4 3000 16384 ramp 16384 100 28 2860
exit $status
