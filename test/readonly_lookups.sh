#!/bin/sh
# A program whose lookups read its tables builds. The same program doesn't if either one writes.
set -e

folder=tmp/readonly_lookups
mkdir -p "$folder"
trap 'rm -r "$folder"' EXIT

# Builds a program that makes $call, with elevation and holdup lookups that begin with these two
# statements.
build() {
  cat > "$folder/main.stet" <<PROGRAM
import ../../slugfront { Flow, Layout, Pipe }

fn main() {
  var heights: List<Int> = [0], holdups: List<Int> = [0]
  heights.push(1)
  holdups.push(1)
  var pipe = Pipe.new(Layout { length_mm: 1000, diameter_mm: 100 })
  flow = Flow { duration_ms: 1, gas_mm_per_s: 1 }
  _ = pipe.step(flow, _ => 0, (_, _, _) => 0)
  _ = pipe.$call, _ => {
    $1
    heights[0]
  }, (_, _, _) => {
    $2
    holdups[0]
  })
}
PROGRAM
  stet build "$folder/main.stet" --dev -o "$folder/main" > "$folder/log" 2>&1
}

expect_refused() {
  if build "$1" "$2"; then
    echo "a lookup of $call, …) was allowed to change a table: $1 $2"
    exit 1
  fi

  grep -q "capture-edited" "$folder/log" || { cat "$folder/log"; exit 1; }
}

for call in "step(flow" "survey(flow.gas_mm_per_s"; do
  build "" "" || { cat "$folder/log"; exit 1; }
  expect_refused "heights[0] = 5" ""
  expect_refused "" "holdups[0] = 5"
done
