# slugfront

A Stet package that tracks liquid slugs along a pipeline that runs over hills. Your simulation calls it at every time step, with a lookup for elevation and one for holdup. It moves the slugs, grows them in dips, thins them on climbs and merges those that meet, and can let a full dip start one by itself. It tells you when each reaches the outlet, and how large it is. When a detector sees a slug, you can correct its place.

## Using it

Add it with `stet add PATH_TO_THIS_FOLDER pipes/slugfront`.

```stet
import pipes/slugfront { Flow, GasVelocity, Holdup, Inclination, Inflow, Layout, Pipe }

// A 2% slope down to a dip at 400 m, and up from there.
fn elevation(at_mm: Int) -> Int { (at_mm - 400_000).abs() / 50 }

// Holdup is in millionths: 2% on a climb, and 0.5% elsewhere.
fn holdup(_at_mm: Int, _gas: GasVelocity, inclination: Inclination) -> Holdup {
  if inclination > 0 { 20_000 } else { 5000 }
}

fn main() {
  var pipe = Pipe.new(Layout { length_mm: 1_000_000, diameter_mm: 300 })
  for second in 0..600 {
    var flow = Flow { duration_ms: 1000, gas_mm_per_s: 3000 }
    if second == 0 {
      flow.new_slugs = [Inflow { volume_ml: 2_000_000 }]
      flow.loose_liquid = [Inflow { volume_ml: 500_000, at_mm: 400_000 }]
    }

    for arrival in pipe.step(flow, elevation, holdup).arrivals {
      Console.print("{arrival.volume_ml} ml at {arrival.time_ms} ms")
    }
  }

  Console.print("{pipe.held_ml()} ml are still in the pipe")
}
```

This prints:

    1685479 ml at 329975 ms
    814521 ml are still in the pipe

demo/main.stet is a longer program, with a table of elevations and slugs that merge.

### Letting a full dip start a slug

Give a step a *plug*, which is the least liquid that the gas will push out of a dip. A pool then becomes a slug once it holds the plug on top of its *reserve*, which is what the climb ahead of it holds up. `survey` gives each climb's reserve without running the line. With the same lookups as above:

```stet
fn main() {
  var pipe = Pipe.new(Layout { length_mm: 1_000_000, diameter_mm: 300 })
  for climb in pipe.survey(3000, elevation, holdup) {
    Console.print("{climb.foot_mm} to {climb.top_mm} mm holds up {climb.reserve_ml} ml")
  }

  // Half a litre of condensate each second, for 50 minutes.
  for _ in 0..3000 {
    var flow = Flow { duration_ms: 1000, gas_mm_per_s: 3000, plug_ml: 200_000 }
    flow.loose_liquid = [Inflow { volume_ml: 500, at_mm: 100_000 }]
    report = pipe.step(flow, elevation, holdup)
    for start in report.starts {
      Console.print("{start.volume_ml} ml start from {start.at_mm} mm at {start.time_ms} ms")
    }

    for arrival in report.arrivals {
      Console.print("{arrival.volume_ml} ml arrive at {arrival.time_ms} ms")
    }
  }
}
```

This prints:

    400000 to 1000000 mm holds up 848232 ml
    1048500 ml start from 400000 mm at 2096000 ms
    204357 ml arrive at 2299098 ms
    1048643 ml start from 400000 mm at 2505000 ms
    204500 ml arrive at 2708098 ms
    1048643 ml start from 400000 mm at 2914000 ms

**The plug is the engineer's choice.** The package doesn't work it out or check it against the pipe, and it largely sets the size of what arrives, since a slug leaves about its reserve on the climb. Without a plug, a pool waits for a slug however large it gets.

**Long steps let pools overfill.** Slugs only start as a step begins, and all of a step's liquid enters at once. So in steps of ten minutes, the same condensate first arrives as 359 L and not 204 L. Keep the liquid that a dip gains in one step small beside the plug.

**A level line can fill without starting a slug.** On the level each segment has a pool of its own, and each needs the whole plug. Unless the plug is well below a segment's volume, the line can fill until a step is refused as overfull.

### Correcting a slug's place

When you learn where a slug really is, call `correct` between steps, with its id and the place of its tail. With the same lookups again:

```stet
fn main() {
  var pipe = Pipe.new(Layout { length_mm: 1_000_000, diameter_mm: 300 })
  var flow = Flow { duration_ms: 60_000, gas_mm_per_s: 3000 }
  flow.new_slugs = [Inflow { volume_ml: 2_000_000 }]
  id = pipe.step(flow, elevation, holdup).entered[0]
  Console.print("Tracked to {pipe.slugs()[0].tail_mm} mm")

  // A detector at 250 m has just seen its tail go by.
  corrected = pipe.correct(id, 250_000)
  Console.print("Corrected to {pipe.slugs()[0].tail_mm} mm")

  later = pipe.step(Flow { duration_ms: 600_000, gas_mm_per_s: 3000 }, elevation, holdup)
  for arrival in corrected.arrivals + later.arrivals {
    Console.print("{arrival.volume_ml} ml at {arrival.time_ms} ms")
  }
}
```

This prints:

    Tracked to 179100 mm
    Corrected to 250000 mm
    1175276 ml at 308678 ms

**Read a correction's report as you would a step's.** A slug that's put against another merges with it at once, and one whose front reaches the outlet arrives at once. No later step reports those again, and no later correction can undo them. If your slug may have merged, `survivor_of` gives the id to correct, though the place must then be that of the merged slug's tail.

**Near a dip, a small error in a reading can change a slug's size greatly.** A corrected slug merges, scoops and arrives at once, like one that enters there. So with its tail on a pool it takes all of it, even what it had shed there itself, and a millimetre further on it gets none.

**Slugs are corrected one at a time.** So move the one ahead first when going forward, and the one behind first when going back. Otherwise one may land on another's old place, and merge with it.

**Only use an id with the pipe that gave it out.** A later copy of that pipe will do too. Another pipe's id isn't always refused, and may correct the wrong slug or give another slug's fate.

### The calls

| Call | What it does |
|-|-|
| `Pipe.new(layout)` | Makes a dry pipe, with its clock at 0. |
| `step(flow, elevation, holdup)` | Lets the flow's liquid in, and then runs for its duration. Its report has the ids of your slugs that `entered`, the `starts` of slugs from full pools, the `merges` with both ids, the `arrivals`, and the slugs that `drained` away on a climb. |
| `correct(id, tail_mm)` | Puts a slug's tail at that place, in no time. Its report has any `merges` and `arrivals` that this causes. |
| `survey(gas_mm_per_s, elevation, holdup)` | Lists every climb from the inlet on, with its foot, its top and the reserve of a pool at its foot. The gas velocity may be 0. It changes nothing. |
| `slugs()`, `pools()` | List what's in the pipe, from the inlet to the outlet. `pools()` makes a copy each time. |
| `held_ml()`, `time_ms()` | Give the liquid in all slugs and pools, and the clock. |
| `fate(id)` | Says whether a slug is in the pipe, or has merged, arrived or drained. |
| `survivor_of(id)` | Follows a slug through all its merges, to the id that it goes by now. |
| `forget_finished()` | Frees the ids of slugs whose liquid has arrived or drained. Until then, all are remembered. |

A step fails with a `Refusal` if liquid would enter outside the pipe, if a volume is negative or a new slug is empty, if the pipe has no room for what enters, if the plug is below 1 ml, or if the clock would overflow. To set up a line that already holds liquid, take a step of 0 ms.

A correction fails with a `CorrectionRefusal`. That's `bad_place` if the place is below 0, or at or beyond the pipe's length, and `not_in_pipe` if the slug has merged into another, arrived, drained or been forgotten.

Everything is a whole number: millimetres from the inlet, millilitres and milliseconds. Holdup is in millionths of the bore. Inclination is millimetres of rise per kilometre of pipe, and is positive on a climb. So that nothing overflows, a pipe can be up to 10,000 km long and 10 m wide, and gas can go at 0 to 1 km/s.

## How slugs behave

- **Terrain.** The pipe is cut into straight segments of `segment_mm`, which is 10 m unless you set it. Elevation is looked up at their ends, and holdup at their middles. A segment that rises at all is a climb.
- **Size.** A slug fills the bore, so its front is as far beyond its tail as its volume needs.
- **Speed.** Its tail moves at gas velocity × (1 − holdup), with the holdup of the segment that the tail is in. So it stands still without gas, and where the holdup is 100%.
- **Climbs.** It loses holdup × the volume of pipe that its tail climbs, to within 1 ml over a whole climb, whatever the segments, gas and steps. That liquid runs back to a pool at the foot of the climb. A slug that loses everything has drained.
- **Dips.** It scoops up all of each pool that it reaches, whether by moving, by merging or by entering on top of it, and a dry dip gives it nothing. While it lies over a dip, it also takes what slugs ahead shed there, as they shed it. Loose liquid that you let in runs downhill into a pool too.
- **Reserves.** A pool's reserve is holdup × volume, at the step's gas velocity, over the segment that it lies in and each after it for as long as they climb, rounded down once. So it's 0 on the level or a descent, and faster gas can blow out a pool that was waiting.
- **Starts.** In a step with a plug and gas, even one of 0 ms, the liquid enters and slugs merge and scoop. Then each pool that's left with at least its reserve plus the plug becomes a slug, with all of its liquid and its tail where it lay. Slugs merge and scoop again before any is delivered. A started slug is like any other. It may lose a little more than the reserve, so with a tiny plug it can drain and start again.
- **Corrections.** A corrected slug doesn't travel, so it trades nothing with the climbs, pools and slugs in between, and slugs can change order. It keeps its id and its liquid, and is then like a slug that has just entered at its new place: it merges with any that it touches, scoops up any pool under it, and arrives if it reaches the outlet.
- **Merges.** As soon as a slug's tail meets the front of the one behind, they become one slug, with the id of the one ahead and the tail of the one behind. Any overlap pushes its front forward, which can take it to a pool or to the next slug.
- **Arrival.** A slug is delivered whole, on the millisecond in which its front reaches the outlet. If it meets another slug on the way out, that may not be noticed until they're next compared.

A step can be of any length. As long as no two slugs touch, every volume, place, arrival time and fate is exactly what steps of 1 ms give, with the same gas and the same liquid entering and starting at the same times. Slugs are compared with each other at the end of each step, and at least once for each segment that the gas travels, or every millisecond if it's faster than that.

NOTES.md has the finer rules, such as which of two slugs gets a pool that both reach.

### Limits of the model

**This is a simple model, and it hasn't been compared with measurements.** An engineer should look at the formulas above before using it to size equipment.

**Where slugs meet, shorter steps give a finer answer.** Two that touch and part again before they're next compared don't merge, and a merge may be noticed late. With gas at 1 m/s, two slugs of 706 L that touch for a second or so arrive as one in steps of 1 s, and as two in steps of 5 s. For the same reason, an arrival at 1 s can be reported at 10 s.

**Keep segments long enough to rise or fall a few millimetres on your gentlest slope.** Elevation is in whole millimetres, so shorter ones read that slope as steps with level pipe between, where slugs lose too little and liquid stops short of the dip. On a kilometre that climbs 0.05% with a holdup of 5%, a slug of 100 m arrives as 53 m with the usual 10 m segments, 77 m with 1 m segments, and 98 m with 10 cm ones.

**A slug doesn't catch liquid that runs past it.** Loose or shed liquid goes straight to its pool, even through a slug that's in the way. A pool also has no length, so a slug that enters just beyond it gets none, however large it is. Both make that slug smaller than it might really be.

**Give every step the same terrain.** If a later step is given another, pools don't move, a slug on a climb may still shed to where its foot was, and loose liquid may run to where it ran before.

## How long it takes

- A run's time mostly goes by the liquid that's let in and the distance that slugs travel. Two days of a 500 km line with up to 1,700 slugs, in steps of a second, take about half a minute. Two days of a level one in steps of a minute, with condensate in each of its 50,000 segments, take about 15 s.
- A step with a plug walks up the climb ahead of each pool that holds at least the plug, until the reserve is more than the pool can spare. That adds about 0.1 ms for 250 pools at climbs of a kilometre each, and about 6 s over two days for one that grows to 8,640 L at a climb that holds up 0.5%.
- A correction goes through all the slugs, which takes about 0.1 ms for 1,700.
- **Stalled slugs cost time while any other moves.** They're only free once all have stalled.
- **Letting in very many slugs in one step can be slow.** Listed from the outlet back, 10,000 take about 0.1 s, and 100,000 take about 12 s.
- **Following a very long chain of merges is slow.** Asking `survivor_of` about each slug in a chain takes about 0.2 s for 10,000, and 17 s for 100,000.

## What's proved

These hold of every slug, including started ones, for any lookups whose answers are in range:

- The liquid that enters in a step, minus what's delivered, is the change in the total held. That total is the sum of the slugs and pools, and never exceeds the pipe's capacity.
- After each step the slugs are in order, with a gap between each two, and all inside the pipe. Each is just long enough to hold its liquid, to the millimetre.
- No slug is delivered with a pool still under it, and none lies over a pool after a step.
- Each reported merge names two different slugs that were in the pipe, or entered or started in that step, neither of which had already merged into another. It gives the volumes that they had at the time, and the merged slug holds exactly their sum. Each arrival has the volume that its slug had.
- Each slug that leaves the list is reported once, as having merged into another, arrived or drained. Arrivals are in order of time, and within their step.
- A step of 0 ms takes no liquid from a slug, except by merging or delivering it.
- No slug starts without a plug and gas. Each that starts has a new id, and is reported once, from the inlet on, with the time at which its step began and the volume that it started with. That liquid comes out of the pools, and doesn't count as entering.
- No two slugs in the pipe have the same id. `fate` says `in_pipe` of just those slugs, and agrees with the report about one that has gone.
- `forget_finished` never forgets a slug that's in the pipe. It keeps a merged slug for as long as it keeps the one that it merged into.
- Slugs are compared at least once for each segment that the gas travels, or every millisecond if it's faster than that.
- As a slug moves, its tail never goes backward or outruns the gas. Its ends can still jump: its front goes ahead as it grows, and in a merge it takes the tail of the slug behind.
- A step is refused for just the reasons above, and then changes nothing. The reason that it gives is true, though a step with a negative volume may be called overfull first.
- A step or a survey ends, and doesn't overflow or panic, as long as the lookups return and memory lasts. How long it takes isn't proved.

These hold of a correction:

- It takes no time. Nothing enters, starts or drains, and the total held falls by just what's delivered.
- No slug loses liquid in it, except by merging or being delivered.
- If the slug wouldn't reach another slug, a pool or the outlet at its new place, it's put exactly there with its id and its liquid, and keeps nothing else from its old place but the fraction of a millilitre that it has yet to shed. No other slug and no pool changes, and the report is empty.
- Wherever it's put, the slugs end up in order, apart, inside the pipe and over no pool. Its merges and arrivals are reported once each, with true ids and volumes, and `fate` agrees.
- It's refused for just the two reasons above, and then changes nothing. The reason that it gives is true.
- It ends, and doesn't overflow or panic, as long as memory lasts.

These hold if a lookup always gives the same answer to the same question. They're about the terrain as it's read at the ends of segments, so a hill or a dip within one segment doesn't count:

- A slug that moves without climbing loses nothing, and grows by exactly the pools between where its tail was and where its front is, and what it takes of the liquid that slugs ahead have just shed.
- On a climb it loses exactly holdup × the volume that its tail climbs, counting a fraction of a millilitre that it carries on, or all that it has. It still gains the pools that it reaches. What it loses goes to the foot of that climb, unless the terrain has changed since an earlier step.
- No slug starts with less than the reserve of its place plus the plug. In a step with a plug and gas that lets nothing in, the starts are exactly the full pools, each with its place and all of its liquid. A step of 0 ms with a plug and gas leaves no full pool, whatever it lets in.
- The survey lists every climb once, from the inlet on, with its true foot, top and reserve, and lists nothing else.
- If every step is given the same terrain, pools only lie in dips, on the level, or at an end of the pipe that liquid runs down to, whatever is corrected in between.
- Loose liquid never runs uphill from one segment to another. It does settle at the start of its segment, even in a last one that falls to the outlet.
- Where the pipe never climbs, no slug drains.

Where the proofs stop:

- A slug may grow or thin before it merges or arrives, so "the volume that it had" comes from an account that only the proofs keep (ledger.stet): what it began the step with or started with, what it traded with the pools, and what earlier merges gave it.
- The rules above about a moving slug and about loose liquid are proved of the functions that move them. That a step gives those functions the right time, gas velocity and starting place is only tested.
- The loss on a climb is proved exact for each stretch that a slug is moved, which is anything from a millisecond to about a segment. The total over a whole climb is only tested.
- The function that gives a slug what others have just shed is proved to give none that's shed after the time it's asked about. That its record of the shedding is right, and that it's asked about the right times, is only tested. So is the rule that no slug takes up liquid before it has been shed.
- Each millisecond's travel counts as being in the segment where it began. So a climb's loss can be out by that much travel at its foot and at its top. In a 1 m bore at 20 m/s and 10% holdup, that's about 1.4 L.
- In a step that lets liquid in, that the starts are exactly the full pools is proved of the two functions that take those pools and make slugs of them. It's also proved that slugs have merged and scooped by then. That such a step starts all that it should, and delivers no slug first, is only tested.
- The two functions that call the lookups are proved to ask only about places in the pipe. That nothing else calls them is only tested.

The compiler rejects a lookup that changes your tables, in a step or a survey, and test/readonly_lookups.sh checks that it does.

## What's only tested

- Speeds, each arrival's own time, which slugs merge, arrive or drain, and that a started slug's tail is where its start says. They're compared exactly, on generated pipelines, with a plain model that moves a slug a millisecond at a time. That covers many slugs in steps of any length, where the model goes in the rounds that NOTES.md describes. For a lone slug, and for steps of 1 ms, the model needs no rounds.
- Where a corrected slug ends up when its new place isn't clear, which slugs and pools it takes in there, and how corrected slugs move in later steps. Those are compared with the same model.
- That long steps give what steps of 1 ms do until two slugs touch, on generated trains of slugs over hills.
- That two slugs merge if they'd touch for as long as the gas takes over a segment, and don't if they'd never touch.
- How much work a step does. Once every slug has stalled, the rest of the step costs nothing. A slope is walked once for all of its loose liquid, in however many steps, and once for each slug. A survey walks the pipe once, a step without a plug or without gas works out no reserve, and a pool that waits costs no more on a longer climb. test/long_runs.sh holds full-size runs, some among a million pools, to a time limit.
- `survivor_of`, and that `forget_finished` forgets all that it should. They're compared with a model too.

## What's checked at run time

A number outside its type's range, such as a holdup above 1,000,000 or a negative gas velocity, panics. So would a chain of merges that went in a circle, in `survivor_of`.
