import slugfront { Pipe }
import ./helpers { kilometre, level, metres, no_holdup, one_hill, seconds, tenth_holdup }

test "an id leads through every merge to the slug that delivers its liquid" {
  var pipe = Pipe.new(kilometre)
  report = pipe.step(seconds(1, [metres(10), metres(10, 5), metres(10, 18)]), level, no_holdup)
  [last, middle, first] = report.entered else panic("three slugs entered")
  expect pipe.fate(last) == :merged(report.merges[0]) and report.merges[0].ahead == middle
  expect pipe.fate(middle) == :merged(report.merges[1]) and report.merges[1].ahead == first
  expect pipe.fate(first) == :in_pipe

  arrival = pipe.step(seconds(1000), level, no_holdup).arrivals[0]
  expect report.entered.all(id => pipe.survivor_of(id) == first)
  expect pipe.fate(first) == :arrived(arrival)
}

test "a slug that drains on a climb is remembered as drained" {
  var pipe = Pipe.new(kilometre)
  id = pipe.step(seconds(1000, [metres(5)]), one_hill, tenth_holdup).entered[0]
  expect pipe.fate(id) == :drained and pipe.survivor_of(id) == id
}

test "only finished slugs are forgotten, and their ids never name a later one" {
  var pipe = Pipe.new(kilometre)
  gone =
    pipe.step(seconds(1000, [metres(10), metres(10, 5), metres(10, 18)]), level, no_holdup).entered
  kept = pipe.step(seconds(1, [metres(10), metres(10, 5)]), level, no_holdup).entered
  pipe.forget_finished()
  _ = pipe.step(seconds(1, [metres(1, 100), metres(1, 200), metres(1, 300)]), level, no_holdup)

  expect gone.all(id => pipe.fate(id) is none and pipe.survivor_of(id) is none)
  expect kept.all(id => pipe.survivor_of(id) == kept[1])
}
