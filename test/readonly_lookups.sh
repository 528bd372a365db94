#!/bin/sh
# A program whose lookups read its tables builds. The same program doesn't if either one writes.
set -e

folder=tmp/readonly_lookups
mkdir -p "$folder"
trap 'rm -r "$folder"' EXIT

# Builds a program whose elevation and holdup lookups begin with these two statements.
build() {
  cat > "$folder/main.stet" <<PROGRAM
import ../../slugfront { Flow, Layout, Pipe }

fn main() {
  var heights: List<Int> = [0], holdups: List<Int> = [0]
  heights.push(1)
  holdups.push(1)
  var pipe = Pipe.new(Layout { length_mm: 1000, diameter_mm: 100 })
  _ = pipe.step(Flow { duration_ms: 1, gas_mm_per_s: 1 }, _ => {
    $1
    heights[0]
  }, (_, _, _) => {
    $2
    holdups[0]
  })
}
PROGRAM
  stet build "$folder/main.stet" --dev -o "$folder/main" > "$folder/log" 2>&1
}

expect_refused() {
  if build "$1" "$2"; then
    echo "a lookup was allowed to change a table: $1 $2"
    exit 1
  fi

  grep -q "capture-edited" "$folder/log" || { cat "$folder/log"; exit 1; }
}

build "" "" || { cat "$folder/log"; exit 1; }
expect_refused "heights[0] = 5" ""
expect_refused "" "holdups[0] = 5"
