#!/bin/sh
# Programs with one set of lookups or several give the same answers as they did at the commit that's
# named, with at most 3% more work. Run it from the package's top. It needs valgrind, and takes
# about ten minutes.
set -e
. bench/lookup_sets.sh

commit=${1:?usage: slow/compare_work.sh COMMIT}
old=$(mktemp -d)
new=tmp/compare_work
mkdir -p "$new"
trap 'rm -r "$old" "$new"' EXIT
git archive "$commit" | tar -x -C "$old"
mkdir -p "$old/$new"

for folder in "$old/$new" "$new"; do
  build "$folder/level" "$level"
  build "$folder/one" "$steady"
  build "$folder/two" "$steady" "$sloped"
  build "$folder/six" "$level" "$steady" "$sloped" "$steady" "$sloped" "$level"
done

status=0
compare() {
  compare_work "$1, $2" "$old/$new/$2" "$new/$2" $3 || status=1
}

# Pipes, km, mm of hill, s a step, hours, s between slugs, drops and ml of plug.
compare "level, long steps" two "2 50 0 60 48 120 0 0"
compare "hills, long steps" two "2 50 10000 60 48 120 0 0"
compare "level, short steps" two "2 30 0 1 48 120 0 0"
compare "hills, short steps" two "2 30 10000 1 48 120 0 0"
compare "200 km" level "1 200 0 60 48 120 0 0"
compare "200 km" six "1 200 0 60 48 120 0 0"
compare "level, long steps" one "1 50 0 60 12 120 0 0"
compare "hills, short steps" one "1 30 10000 1 12 120 0 0"
for pipes in one:1 two:2 six:6; do
  compare "condensate on hills" "${pipes%:*}" "${pipes#*:} 200 10000 60 48 0 150 0"
  compare "condensate on the level" "${pipes%:*}" "${pipes#*:} 50 0 60 4 0 5000 0"
  compare "pools that start slugs" "${pipes%:*}" "${pipes#*:} 20 10000 10 12 0 40 20000"
  compare "a dry pipe" "${pipes%:*}" "${pipes#*:} 20 0 1 48 0 0 0"
done

exit $status
