# Shell functions that build a program with any sets of lookups, and count the work that it does.
#
# A program gets a copy of `step` for each set, and what the compiler inlines depends on how many
# there are. So each number of sets needs a program of its own.

# A set is an elevation lookup and a holdup lookup. The hills fall for 1 km, climb as much in the
# next, and so on.
hills='at_mm => (at_mm % (2 * km) - km).abs() * hill_mm / km'
steady="$hills, (_, _, _) => 100"
sloped="$hills, (_, _, inclination) => if inclination > 0 { 200 } else { 50 }"
level='_ => 0, (_, _, _) => 5000'

# write_program SET…
#
# Prints a program that has a pipe for each set, and steps the first few of them side by side. Its
# arguments are the numbers that its `main` begins by naming, where a gap or a plug of 0 is none.
write_program() {
  cat <<PROGRAM
import slugfront { Flow, Inflow, Layout, Pipe }

const km = 1_000_000

fn main() -> u8 {
  numbers = Env.args().map(argument => argument.to_int() else panic("not a number"))
  [pipe_count, length_km, hill_mm, step_s, hours, slug_gap_s, drop_count, plug_ml] = numbers
    else return 2

  layout = Layout { length_mm: length_km * km, diameter_mm: 300 }
  var pipes = List.filled(pipe_count, Pipe.new(layout)), arrivals = List.filled(pipe_count, 0)
  var flow = Flow { duration_ms: step_s * 1000, gas_mm_per_s: 3000 }
  if plug_ml > 0 { flow.plug_ml = plug_ml }
  for drop in 0..drop_count {
    flow.loose_liquid.push(Inflow { volume_ml: 50, at_mm: layout.length_mm * drop / drop_count })
  }

  for step in 0..hours * 3600 / step_s {
    flow.new_slugs.clear()
    if slug_gap_s > 0 and step * step_s % slug_gap_s == 0 {
      flow.new_slugs.push(Inflow { volume_ml: 500_000 })
    }

PROGRAM
  at=0
  for lookups; do
    step="pipes[$at].step(flow, $lookups)"
    echo "    if $at < pipe_count { arrivals[$at] += $step.arrivals.size }"
    at=$((at + 1))
  done

  cat <<PROGRAM
  }

  for at, pipe in pipes {
    Console.print("{arrivals[at]} arrivals, {pipe.slugs().size} slugs, {pipe.held_ml()} ml")
  }

  0
}
PROGRAM
}

# build PROGRAM SET…
#
# Its path has to be inside the copy of the package that it's to use.
build() {
  program=$1
  shift
  write_program "$@" > "$program.stet"
  stet build "$program.stet" -o "$program" > "$program.log" 2>&1 || { cat "$program.log"; exit 1; }
}

# count_work PROGRAM ARGUMENT…
#
# Prints how many instructions a run takes, which unlike its time doesn't vary. What the program
# printed is left in PROGRAM.ending.
count_work() {
  valgrind --tool=cachegrind --cache-sim=no --cachegrind-out-file="$1.work" "$@" \
    > "$1.ending" 2> "$1.log" || { cat "$1.log" >&2; exit 1; }
  sed -n 's/^summary: //p' "$1.work"
}

# compare_work TITLE BASE PROGRAM ARGUMENT…
#
# Fails unless the program gives the same answer as the base, with at most 3% more work.
compare_work() {
  title=$1 base=$2 program=$3
  shift 3
  base_work=$(count_work "$base" "$@") && work=$(count_work "$program" "$@") || exit 1
  awk -v title="$title" -v base="$base_work" -v work="$work" 'BEGIN {
    printf "%s: %.0f and %.0f million instructions, %+.1f%%\n",
      title, base / 1e6, work / 1e6, 100 * work / base - 100
  }'
  diff "$base.ending" "$program.ending" && [ $((work * 100)) -le $((base_work * 103)) ]
}
