#!/bin/sh
# Each example in README.md prints what's shown below it. The later ones take the place of the first
# one's `main`.
set -e

folder=tmp/readme_examples
mkdir -p "$folder"
trap 'rm -r "$folder"' EXIT

awk -v folder="$folder" '
  /^```stet/ { count++; is_code = 1; next }
  /^```/ { is_code = 0; next }
  is_code && /^fn main/ { has_seen_main = 1 }
  is_code { print > (folder "/" (has_seen_main ? count ".code" : "top")); next }
  /^    / { print substr($0, 5) > (folder "/" count ".shown") }
' README.md

for code in "$folder"/*.code; do
  sed 's|pipes/slugfront|../../slugfront|' "$folder/top" "$code" > "$folder/main.stet"
  stet build "$folder/main.stet" --dev -o "$folder/main" > "$folder/log" 2>&1 ||
    { cat "$folder/log"; exit 1; }
  "$folder/main" | diff "${code%.code}.shown" -
done
