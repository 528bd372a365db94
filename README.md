# slugfront

This Stet package tracks liquid slugs along a pipeline that runs over hills. It tells you when each slug will reach the outlet and how large it will be, so that you can size a separator or a slug catcher.

Your simulation calls it at every time step, with a lookup for elevation and one for holdup. It moves the slugs, grows them in dips, thins them on climbs and merges those that meet. It can also let a full dip start a slug by itself, and correct a slug's place when a detector sees it.

The bookkeeping is [proved](#whats-proved), so no liquid or slug can go missing. Arrival times and sizes are [only tested](#whats-only-tested), and come from a [simple model](#limits-of-the-model) that hasn't been compared with measurements.

## Using it

Make a project outside this folder, and add the package to it:

```sh
stet new catcher tool empty
cd catcher
stet add PATH_TO_THIS_FOLDER pipes/slugfront
```

Put this program in src/main.stet, and run it with `stet run`. It sends a slug of 2,000 L through a dip that holds 500 L, and up the climb beyond.

```stet
import pipes/slugfront { Flow, GasVelocity, Holdup, Inclination, Inflow, Layout, Pipe }

// A 2% slope down to a dip at 400 m, and up from there.
fn elevation(at_mm: Int) -> Int { (at_mm - 400_000).abs() / 50 }

// Holdup is in millionths: 2% on a climb, and 0.5% elsewhere.
fn holdup(_at_mm: Int, _gas: GasVelocity, inclination: Inclination) -> Holdup {
  if inclination > 0 { 20_000 } else { 5000 }
}

fn main() {
  var pipe = Pipe.new(Layout { length_mm: 1_000_000, diameter_mm: 300 })
  for second in 0..600 {
    var flow = Flow { duration_ms: 1000, gas_mm_per_s: 3000 }
    if second == 0 {
      flow.new_slugs = [Inflow { volume_ml: 2_000_000 }]
      flow.loose_liquid = [Inflow { volume_ml: 500_000, at_mm: 400_000 }]
    }

    for arrival in pipe.step(flow, elevation, holdup).arrivals {
      Console.print("{arrival.volume_ml} ml at {arrival.time_ms} ms")
    }
  }

  Console.print("{pipe.held_ml()} ml are still in the pipe")
}
```

This prints:

    1685479 ml at 329975 ms
    814521 ml are still in the pipe

For a longer program, with a table of elevations and slugs that merge, run `stet run demo/main.stet` in this package's folder.

### Letting a full dip start a slug

Give a step a *plug*, which is the least liquid that the gas will push out of a dip. A pool then becomes a slug once it holds the plug on top of its *reserve*, which is what the climb ahead of it holds up. `survey` gives each climb's reserve without running the line. To run this example, put it in place of `main` in the first one, and keep the import and the two lookups.

```stet
fn main() {
  var pipe = Pipe.new(Layout { length_mm: 1_000_000, diameter_mm: 300 })
  for climb in pipe.survey(3000, elevation, holdup) {
    Console.print("{climb.foot_mm} to {climb.top_mm} mm holds up {climb.reserve_ml} ml")
  }

  // Half a litre of condensate each second, for 50 minutes.
  for _ in 0..3000 {
    var flow = Flow { duration_ms: 1000, gas_mm_per_s: 3000, plug_ml: 200_000 }
    flow.loose_liquid = [Inflow { volume_ml: 500, at_mm: 100_000 }]
    report = pipe.step(flow, elevation, holdup)
    for start in report.starts {
      Console.print("{start.volume_ml} ml start from {start.at_mm} mm at {start.time_ms} ms")
    }

    for arrival in report.arrivals {
      Console.print("{arrival.volume_ml} ml arrive at {arrival.time_ms} ms")
    }
  }
}
```

This prints:

    400000 to 1000000 mm holds up 848232 ml
    1048500 ml start from 400000 mm at 2096000 ms
    204357 ml arrive at 2299098 ms
    1048643 ml start from 400000 mm at 2505000 ms
    204500 ml arrive at 2708098 ms
    1048643 ml start from 400000 mm at 2914000 ms

**The plug is the engineer's choice.** The package doesn't work it out or check it against the pipe, and it largely sets the size of what arrives, since a slug leaves about its reserve on the climb. Without a plug, a pool waits for a slug however large it gets.

**Long steps let pools overfill.** Slugs only start as a step begins, and all of a step's liquid enters at once. So in steps of ten minutes, the same condensate first arrives as 359 L and not 204 L. Keep the liquid that a dip gains in one step small beside the plug.

**A level line can fill without starting a slug.** On the level each segment has a pool of its own, and each needs the whole plug. Unless the plug is well below a segment's volume, the line can fill until a step is refused as overfull.

### Correcting a slug's place

When you learn where a slug really is, call `correct` between steps, with its id and the place of its tail. This example also takes the place of `main` in the first one.

```stet
fn main() {
  var pipe = Pipe.new(Layout { length_mm: 1_000_000, diameter_mm: 300 })
  var flow = Flow { duration_ms: 60_000, gas_mm_per_s: 3000 }
  flow.new_slugs = [Inflow { volume_ml: 2_000_000 }]
  id = pipe.step(flow, elevation, holdup).entered[0]
  Console.print("Tracked to {pipe.slugs()[0].tail_mm} mm")

  // A detector at 250 m has just seen its tail go by.
  corrected = pipe.correct(id, 250_000)
  Console.print("Corrected to {pipe.slugs()[0].tail_mm} mm")

  later = pipe.step(Flow { duration_ms: 600_000, gas_mm_per_s: 3000 }, elevation, holdup)
  for arrival in corrected.arrivals + later.arrivals {
    Console.print("{arrival.volume_ml} ml at {arrival.time_ms} ms")
  }
}
```

This prints:

    Tracked to 179100 mm
    Corrected to 250000 mm
    1175276 ml at 308678 ms

**Read a correction's report as you would a step's.** A slug that's put against another merges with it at once, and one whose front reaches the outlet arrives at once. No later step reports those again, and no later correction can undo them. If your slug may have merged, `survivor_of` gives the id to correct, though the place must then be that of the merged slug's tail.

**Near a dip, a small error in a reading can change a slug's size greatly.** A corrected slug merges, scoops and arrives at once, like one that enters there. So with its tail on a pool it takes all of it, even what it had shed there itself, and a millimetre further on it gets none.

**Slugs are corrected one at a time.** So move the one ahead first when going forward, and the one behind first when going back. Otherwise one may land on another's old place, and merge with it.

**Only use an id with the pipe that gave it out.** A later copy of that pipe will do too. Another pipe's id isn't always refused, and may correct the wrong slug or give another slug's fate.

### The calls

| Call | What it does |
|-|-|
| `Pipe.new(layout)` | Makes a dry pipe, with its clock at 0. |
| `step(flow, elevation, holdup)` | Lets the flow's liquid in, and then runs for its duration. Its report has the ids of your slugs that `entered`, the `starts` of slugs from full pools, the `merges` with both ids, the `arrivals`, and the slugs that `drained` away on a climb. |
| `correct(id, tail_mm)` | Puts a slug's tail at that place, in no time. Its report has any `merges` and `arrivals` that this causes. |
| `survey(gas_mm_per_s, elevation, holdup)` | Lists every climb from the inlet on, with its foot, its top and the reserve of a pool at its foot. The gas velocity may be 0. It changes nothing. |
| `slugs()`, `pools()` | List what's in the pipe, from the inlet to the outlet. `pools()` makes a copy each time. |
| `held_ml()`, `time_ms()` | Give the liquid in all slugs and pools, and the clock. |
| `fate(id)` | Says whether a slug is in the pipe, or has merged, arrived or drained. |
| `survivor_of(id)` | Follows a slug through all its merges, to the id that it goes by now. |
| `forget_finished()` | Frees the ids of slugs whose liquid has arrived or drained. Until then, all are remembered, including those that have merged. |

A step fails with a `Refusal` if liquid would enter outside the pipe, if a volume is negative or a new slug is empty, if the pipe has no room for what enters, if the plug is below 1 ml, or if the clock would overflow. To set up a line that already holds liquid, take a step of 0 ms.

A correction fails with a `CorrectionRefusal`. That's `bad_place` if the place is below 0, or at or beyond the pipe's length, and `not_in_pipe` if the slug has merged into another, arrived, drained or been forgotten.

Everything is a whole number: millimetres from the inlet, millilitres and milliseconds. Holdup is in millionths of the bore. Inclination is millimetres of rise per kilometre of pipe, and is positive on a climb. So that nothing overflows, a pipe can be up to 10,000 km long and 10 m wide, and gas can go at 0 to 1 km/s.

## How slugs behave

- **Terrain.** The pipe is cut into straight segments of `segment_mm`, which is 10 m unless you set it. Elevation is looked up at their ends, and holdup at their middles. A segment that rises at all is a climb, and a hill or a dip within one segment isn't seen.
- **Size.** A slug fills the bore, so its front is as far beyond its tail as its volume needs.
- **Speed.** Its tail moves at gas velocity × (1 − holdup), with the holdup of the segment that the tail is in. So it stands still without gas, and where the holdup is 100%.
- **Climbs.** It loses holdup × the volume of pipe that its tail climbs, to within 1 ml over a whole climb, whatever the segments, gas and steps. That liquid runs back to a pool at the foot of the climb. A slug that loses everything has drained.
- **Dips.** It scoops up all of each pool that it reaches, whether by moving, by merging or by entering on top of it, and a dry dip gives it nothing. While it lies over a dip, it also takes what slugs ahead shed there, as they shed it. Loose liquid that you let in runs downhill into a pool too.
- **Reserves.** A pool's reserve is holdup × volume, at the step's gas velocity, over the segment that it lies in and each after it for as long as they climb, rounded down once. So it's 0 on the level or a descent, and faster gas can blow out a pool that was waiting.
- **Starts.** In a step with a plug and gas, even one of 0 ms, the liquid enters and slugs merge and scoop. Then each pool that's left with at least its reserve plus the plug becomes a slug, with all of its liquid and its tail where it lay. Slugs merge and scoop again before any is delivered. A started slug is like any other. It may lose a little more than the reserve, so with a tiny plug it can drain and start again.
- **Corrections.** A corrected slug doesn't travel, so it trades nothing with the climbs, pools and slugs in between, and slugs can change order. It keeps its id and its liquid, and is then like a slug that has just entered at its new place: it merges with any that it touches, scoops up any pool under it, and arrives if it reaches the outlet.
- **Merges.** As soon as a slug's tail meets the front of the one behind, they become one slug, with the id of the one ahead and the tail of the one behind. Any overlap pushes its front forward, which can take it to a pool or to the next slug.
- **Arrival.** A slug is delivered whole, on the millisecond in which its front reaches the outlet. If it meets another slug on the way out, that may not be noticed until they're next compared.

A step can be of any length. As long as no two slugs touch, every volume, place, arrival time and fate is exactly what steps of 1 ms give, with the same gas and the same liquid entering and starting at the same times. Slugs are compared with each other at the end of each step, and at least once for each segment that the gas travels, or every millisecond if it's faster than that.

NOTES.md has the finer rules, such as which of two slugs gets a pool that both reach.

### Limits of the model

**This is a simple model, and it hasn't been compared with measurements.** An engineer should look at the formulas above before using it to size equipment.

**Where slugs meet, shorter steps give a finer answer.** Two that touch and part again before they're next compared don't merge, and a merge may be noticed late. With gas at 1 m/s, two slugs of 706 L that touch for a second or so arrive as one in steps of 1 s, and as two in steps of 5 s. For the same reason, an arrival at 1 s can be reported at 10 s.

**A climb's loss can be out by a millisecond's travel at its foot and at its top,** since each millisecond counts as being in the segment where it began. In a 1 m bore at 20 m/s and 10% holdup, that's about 1.4 L.

**Keep segments long enough to rise or fall a few millimetres on your gentlest slope.** Elevation is in whole millimetres, so shorter ones read that slope as steps with level pipe between, where slugs lose too little and liquid stops short of the dip. On a kilometre that climbs 0.05% with a holdup of 5%, a slug of 100 m arrives as 53 m with the usual 10 m segments, 77 m with 1 m segments, and 98 m with 10 cm ones.

**A slug doesn't catch liquid that runs past it.** Loose or shed liquid goes straight to its pool, even through a slug that's in the way. A pool also has no length, so a slug that enters just beyond it gets none, however large it is. Both make that slug smaller than it might really be.

**Give every step the same terrain.** If a later step is given another, pools don't move, a slug on a climb may still shed to where its foot was, and loose liquid may run to where it ran before.

## How long it takes

- A run's time mostly goes by the liquid that's let in and the distance that slugs travel. Two days of a 500 km line with up to 1,700 slugs, in steps of a second, take about half a minute. Two days of a level one in steps of a minute, with condensate in each of its 50,000 segments, take about 15 s.
- A step with a plug walks up the climb ahead of each pool that holds at least the plug, until the reserve is more than the pool can spare. That adds about 0.1 ms for 250 pools at climbs of a kilometre each, and about 6 s over two days for one that grows to 8,640 L at a climb that holds up 0.5%.
- A correction goes through all the slugs, which takes about 0.1 ms for 1,700.
- **Stalled slugs cost time while any other moves.** They're only free once all have stalled.
- **Letting in very many slugs in one step can be slow.** Listed from the outlet back, 10,000 take about 0.1 s, and 100,000 take about 12 s.
- **Following a very long chain of merges is slow.** Asking `survivor_of` about each slug in a chain takes about 0.2 s for 10,000, and 17 s for 100,000.

## What's proved

`stet prove` checks these rules for every pipe and every sequence of calls, whatever your lookups answer within their ranges.

- **No liquid is lost or made up.** What enters, less what's delivered, is the change in what the slugs and pools hold, to the millilitre. They never hold more than the pipe can.
- **Slugs stay in order.** After each step or correction they're apart, inside the pipe, and each just long enough to hold its liquid.
- **Merges and arrivals add up.** A merge names two different slugs that were in the pipe, and the merged slug holds exactly their sum. Each reported volume is what that slug began with, plus what it has gained, less what it has shed.
- **No slug goes unreported.** Each start, merge, arrival and draining is reported once, and arrivals are in order of time within their step. `fate` agrees with the reports, and a slug that's in the pipe has an id of its own, which is never forgotten.
- **No slug misses a pool that it lies over.** None arrives, or ends a step or a correction, with a pool under it.
- **A slug only thins as time passes.** A correction or a step of 0 ms takes no liquid from it, except by merging or delivering it.
- **No slug starts without a plug and gas.** It starts as its step begins, with liquid from the pools.
- **A correction to a clear place changes nothing else.** If the slug reaches no other slug, no pool and not the outlet, it's put exactly there with all of its liquid. No correction takes any time.
- **A refusal changes nothing.** A step or a correction is refused for just the reasons above. The reason that it gives is true, though a step with a negative volume may be called overfull first.
- **Steps, corrections and surveys always finish,** without an overflow or a panic, as long as the lookups return and memory lasts.

These rules also need lookups that always give the same answer to the same question.

- **The survey is exact.** It lists every climb once, with its true foot, top and reserve, and lists nothing else.
- **Only full pools start slugs.** In a step with a plug and gas, every full pool starts one if nothing enters, and none is left full if the step lasts 0 ms.
- **Liquid only gathers in low places,** as long as every step has the same terrain. Those are the dips, the level, and an end of the pipe that liquid runs down to. Where the pipe never climbs, no slug drains.
- **A single move gains and loses the right liquid.** Slugs are moved by up to about a segment at a time. In one such move, a slug loses the holdup's share of what its tail climbs, or all that it has, and nothing else. Unless it drains, it gains every pool that it reaches, and its tail neither goes backward nor outruns the gas.

The compiler also rejects a lookup that changes your tables.

## What's only tested

`stet test --scripts` checks these on worked examples and on generated pipelines. They aren't proved.

- **How fast each slug goes, when it arrives, how large it is then, and which slugs merge or drain.** The proofs don't cover how a step puts its single moves together. So these are compared exactly with a second, plain program that moves slugs a millisecond at a time.
- **The loss over a whole climb,** which is within 1 ml of the formula.
- **That the length of a step doesn't matter until two slugs touch,** and that no slug takes up liquid before it has been shed.
- **That two slugs merge if they'd touch for as long as the gas takes over a segment,** and don't if they'd never touch.
- **Which low place loose or shed liquid ends up in.**
- **That a step which lets liquid in starts every slug that it should,** before it delivers any, and that each started slug's tail is where its report says.
- **Where a corrected slug ends up if its new place isn't clear,** what it takes in there, and how it moves afterward.
- **That your lookups are only asked about places in the pipe.**
- **What `survivor_of` answers,** and that `forget_finished` forgets all that it should.
- **How much work a step does.** The tests count the calls of the lookups, and hold runs with up to a million pools to a time limit. If valgrind is installed, they also check that moving slugs takes at most 3% more instructions in a program with several sets of lookups than in one with a single set.
- **That the examples on this page print what it shows.**

## What's checked at run time

A number outside its type's range, such as a holdup above 1,000,000 or a negative gas velocity, panics. So would a chain of merges that went in a circle, in `survivor_of`.
