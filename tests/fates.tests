import slugfront { Fate, Inflow, Pipe, SlugId }
import ./helpers { kilometre, level, metres, no_holdup, one_hill, seconds, tenth_holdup }
import ./worlds { Step, World }

test "an id leads through every merge to the slug that delivers its liquid" {
  var pipe = Pipe.new(kilometre)
  report = pipe.step(seconds(1, [metres(10), metres(10, 5), metres(10, 18)]), level, no_holdup)
  [last, middle, first] = report.entered else panic("three slugs entered")
  expect pipe.fate(last) == :merged(report.merges[0]) and report.merges[0].ahead == middle
  expect pipe.fate(middle) == :merged(report.merges[1]) and report.merges[1].ahead == first
  expect pipe.fate(first) == :in_pipe

  arrival = pipe.step(seconds(1000), level, no_holdup).arrivals[0]
  expect report.entered.all(id => pipe.survivor_of(id) == first)
  expect pipe.fate(first) == :arrived(arrival)
}

test "a slug that drains on a climb is remembered as drained" {
  var pipe = Pipe.new(kilometre)
  id = pipe.step(seconds(1000, [metres(5)]), one_hill, tenth_holdup).entered[0]
  expect pipe.fate(id) == :drained and pipe.survivor_of(id) == id
}

test "only finished slugs are forgotten, and their ids never name a later one" {
  var pipe = Pipe.new(kilometre)
  gone =
    pipe.step(seconds(1000, [metres(10), metres(10, 5), metres(10, 18)]), level, no_holdup).entered
  kept = pipe.step(seconds(1, [metres(10), metres(10, 5)]), level, no_holdup).entered
  pipe.forget_finished()
  _ = pipe.step(seconds(1, [metres(1, 100), metres(1, 200), metres(1, 300)]), level, no_holdup)

  expect gone.all(id => pipe.fate(id) is none and pipe.survivor_of(id) is none)
  expect kept.all(id => pipe.survivor_of(id) == kept[1])
}

test "a chain of thousands of merges is followed to its end, and forgotten as one" {
  var pipe = Pipe.new(kilometre)
  inflows = List.filled_by(2000, at_mm => Inflow { volume_ml: 100, at_mm })
  ids = pipe.step(seconds(0, inflows), level, no_holdup).entered
  pipe.forget_finished()
  expect pipe.survivor_of(ids[0]) == ids[1999]

  _ = pipe.step(seconds(1000), level, no_holdup)
  pipe.forget_finished()
  expect ids.all(id => pipe.fate(id) is none)
}

// What a caller could work out from the reports alone. The survivor is kept up to date at each
// merge.
data Known { id: SlugId, fate: Fate?, survivor: SlugId? }

test "fates and survivors are what the reports said, until their liquid has gone and is forgotten" (
  world: World,
  steps: List<(Step, Bool)>,
) {
  var pipe = Pipe.new(world.layout()), slugs = List<Known>()
  for (step, should_forget) in steps {
    report = world.run(edit pipe, world.flow(step)) catch :overfull { continue }
    new_ids = report.entered + report.starts.map(start => start.id)
    slugs.extend(new_ids.map(id => Known { id, fate: :in_pipe, survivor: id }))
    for edit slug in slugs {
      for merge in report.merges {
        if slug.id == merge.behind { slug.fate = :merged(merge) }
        if slug.survivor == merge.behind { slug.survivor = merge.ahead }
      }

      for arrival in report.arrivals {
        if slug.id == arrival.id { slug.fate = :arrived(arrival) }
      }

      if report.drained.has(slug.id) { slug.fate = :drained }
      if should_forget and not pipe.slugs().any(listed => listed.id == slug.survivor) {
        slug = Known { id: slug.id, fate: none, survivor: none }
      }
    }

    if should_forget { pipe.forget_finished() }
    for Known { id, fate, survivor } in slugs {
      expect pipe.fate(id) == fate and pipe.survivor_of(id) == survivor
    }
  }
}
