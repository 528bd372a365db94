#!/bin/sh
# Each run in bench/ ends as it should, within a limit that's far above the seconds that it needs.
set -e

folder=tmp/long_runs
mkdir -p "$folder"
trap 'rm -r "$folder"' EXIT
stet build bench/main.stet -o "$folder/main" > "$folder/log" 2>&1 || { cat "$folder/log"; exit 1; }

status=0
expect() {
  ending=$(timeout 90 "$folder/main" "$1") || ending="no answer in 90 s"
  if [ "$ending" != "$2" ]; then
    echo "$1: expected $2, but got $ending"
    status=1
  fi
}

expect level-line "0 starts, 45 arrivals, 767282968 ml held, 23917 pools"
expect scooping "0 starts, 1 arrivals, 0 ml held, 0 pools"
expect waiting "0 starts, 0 arrivals, 1000000 ml held, 1000000 pools"
expect starting "500000 starts, 500000 arrivals, 999999 ml held, 999999 pools"
expect pooling "0 starts, 0 arrivals, 1000000 ml held, 1000000 pools"
expect descent "0 starts, 30 arrivals, 9070050 ml held, one pool of 70050 ml at 199990000 mm"
expect climb "0 starts, 0 arrivals, 8640000 ml held, one pool of 8640000 ml at 0 mm"
expect long-climb "0 starts, 0 arrivals, 8640000 ml held, one pool of 8640000 ml at 0 mm"
exit $status
