# Reviews

## 2027-01-07, at 3fd1653

One bug, of speed. No wrong answer, lost liquid or unexpected panic was found.

### What was tried

All of it was through callers that aren't committed, built with `stet build`.

- README.md's three examples, in a separate project that added the package. They print what it says.
- 40,000 random lines, up to 20 km long, with bores of 1 mm to 10 m and gas at 37 mm/s to 1 km/s. A lone slug did the same in one step as in 60.
- 359,000 corrections on those lines, among plugs and forgotten ids. Most were within a millimetre of another slug's end, a pool or the outlet. Each matched a new pipe that the same liquid entered at those places, at once and a step later. Correcting a slug to where it was changed nothing visible.
- Corrections in either order, back over a dip, and with another pipe's id. A holdup out of range, which panics as README.md says.
- Times on 500 km lines, level and hilly, with and without condensate, stalled slugs and long chains of merges.

### Bugs

**1. A level line with both condensate and slugs takes minutes, where either alone takes seconds.**

The input is two days of a level 500 km line with the usual segments, in steps of a minute. Each step lets 1 ml of condensate into each segment, and a slug enters every other step:

```stet
var pipe = Pipe.new(Layout { length_mm: 500_000_000, diameter_mm: 300 })
var flow = Flow { duration_ms: 60_000, gas_mm_per_s: 3000 }
flow.loose_liquid = List.filled_by(50_000, i => Inflow { volume_ml: 1, at_mm: i * 10_000 })
for minute in 0..2880 {
  flow.new_slugs = if minute % 2 == 0 { [Inflow { volume_ml: 500_000 }] } else { [] }
  _ = pipe.step(flow, _ => 0, (_, _, _) => 5000)
}
```

It should take seconds. The slugs alone take 1.1 s, and the condensate alone takes 3.8 s. Slugs and condensate together take 5 s on a line that has a dip every 2 km. A wet-gas line on a flat seabed is an ordinary case, and neither README.md nor NOTES.md warns of it.

It took **387 s**, and ended with 45 arrivals, 23,917 pools and 767,282,968 ml held. Lines of 50, 100 and 200 km took 4.6, 17 and 66 s. The 500 km line has only about five times the scoops of the 50 km one, and takes 85 times as long.

One slug is enough to show it. With 1 m segments, a slug crosses that line in 0.03 s if it's dry, and in 32 s if each segment holds 1 ml.

### For the owner to decide

The first three use the line of the ticket on corrections: 1 km of 200 mm pipe, with a dip at 400 m.

- **The order of corrections can change what arrives.** Two slugs of 500 L are tracked at 650 and 700 m, and both are really 50 m further on. Corrected from the outlet back, they arrive as two of 500 L. Corrected from the inlet on, as `slugs()` lists them, the first lands on the second's old place, and they arrive as one of 1,000 L. The merge is reported, but can't be undone. Should there be a way to correct several at once, or to refuse a place that isn't clear?
- **An id from another pipe now moves a slug.** NOTES.md accepts that it may give another slug's fate, but that was decided before corrections. Given one pipe's first id, another pipe moved its own first slug from 120 to 990 m, with no refusal and an empty report. Is that still acceptable?
- **A slug that's moved back onto its dip regains what it shed,** though the ticket says that one moved back doesn't. This is NOTES.md's open question. The slug of the ticket's case 5, corrected to 400,000 mm, holds 500,000 ml again and arrives with 185,839 ml. Corrected to 400,001 mm, it arrives with 21,693 ml. So near a dip, a small error in a reading can make an arrival far too small.
- **Stalled slugs are only free once all have stalled.** A step of 22 hours took 1 ms with 10,000 stalled slugs, 1 ms with one that moved, and 3 s with both.
- **`survivor_of` is slow on a very long chain of merges.** Asking it of each slug in a chain took 0.2 s for 10,000 slugs, and 17 s for 100,000.

These gaps, which the owner has already decided to keep, were tried again and are as NOTES.md and README.md say: a brief touch that's missed, a gentle slope in short segments, liquid that runs past a slug, a terrain that changes, pools that overfill in long steps, and very many slugs entering at once.

## 2027-01-07, a second review, at 97f946d

Three more bugs: two wrong sizes of arrivals, and one of speed. No liquid was lost, and nothing panicked. The first review's bug hasn't been fixed, and wasn't tried again.

### What was tried

This review looked where the first didn't, through a separate project that added the package.

- The total loss over a whole climb, against holdup × volume, with bores of 25 to 100 mm and segments of 5 cm to 10 m.
- Pairs of slugs that cross the same dip: 3,000 in steps of a minute and of 1 ms, and 280,000 more in steps of a minute, with shorter steps to check the merges.
- Two days in steps of a second on one long slope, up or down, with condensate or a plug, and with elevations from a table.
- A level line with a plug, fed condensate until it delivers or is full.
- `stet prove deps` and `stet release` in the caller's project. Both pass.

### Bugs

**1. With short segments, a slug loses too little on a steep climb, or nothing at all.**

A slug of 100 L goes up 10 km of 100 mm pipe that climbs 10%, with a holdup of 0.1%:

```stet
var pipe = Pipe.new(Layout { length_mm: 11_000_000, diameter_mm: 100, segment_mm: 100 })
var flow = Flow { duration_ms: 4_000_000, gas_mm_per_s: 3000 }
flow.new_slugs = [Inflow { volume_ml: 100_000 }]
report = pipe.step(flow, at_mm => min(at_mm, 10_000_000) / 10, (_, _, _) => 1000)
```

README.md says that it loses holdup × the volume that its tail climbs. That's 78,540 ml, so it should arrive with about 21,460 ml.

It arrived with **all 100,000 ml**, and left no pool. With 1 m segments it arrived with 30,000 ml, and with the usual 10 m ones, 22,000 ml. So a finer terrain gives a worse answer. This isn't the gentle slope that README.md warns of, since each segment rises 10 mm, as it advises. The proved bound of 2 ml for each stretch permits it. `survey` gives that climb a reserve of 0 ml, though NOTES.md does prescribe that rounding.

The error also depends on the gas, even where the holdup doesn't. Take a 300 m test loop of 50 mm pipe, in 10 cm segments, whose first 100 m climb 10%, with a holdup of 0.5%. A slug of 2,000 ml should arrive with about 1,019 ml. It arrived with 2,000 ml at 2 m/s, 1,606 ml at 3 m/s and 1,287 ml at 7 m/s.

**2. In steps of 5 s or more, two slugs that would never touch can merge.**

Use the line of the ticket on corrections: 1 km of 200 mm pipe in 10 m segments, which falls 2% to 400 m, climbs 2% to 600 m and is level from there. The gas goes at 2 m/s. Holdup is 5% on the climb, 25% beyond 800 m, and 0 elsewhere. The first step lets in 2,000,000 ml at 310 m and 800,000 ml at 387 m.

In steps of 1 ms they're never closer than 430 mm, and arrive as 485,839 and 1,800,744 ml. In steps of 1 s they arrive as two as well. README.md says that two slugs don't merge if they'd never touch, and NOTES.md only accepts the opposite error, of a touch that's missed.

In steps of 5 s or a minute they **merged, and arrived as one of 2,301,504 ml**. It takes a near miss, and 15 of 100,000 random pairs did it.

The slug behind also ends up with more liquid in long steps when they stay far apart. With no holdup beyond the climb, let in 200,000 ml at 300 m and 500,000 ml at 374 m, which stay 60 m apart. In steps of 1 ms or 1 s, the one behind drains. In steps of 5 s or a minute, it arrives with 11,188 ml. README.md does say that shorter steps are finer where slugs share a pool, but not that they decide whether a slug arrives.

**3. A trickle of condensate at the top of a long descent takes minutes.**

The line is 200 km of 300 mm pipe with the usual segments, and falls 0.5% all the way. Elevation comes from a binary search in a table with a point every 100 m. The gas goes at 3 m/s, and holdup is 0.5%. Run two days in steps of a second, with 50 ml of loose liquid at the inlet in each step, and a slug of 500 L each hour.

It should take about a second. Without the condensate it takes 0.3 s, and the condensate takes 0.8 s on a line that has a dip every 2 km. README.md gives half a minute for two days of a longer line with 1,700 slugs, and no time for loose liquid.

It took **179 s**, for 30 arrivals and one pool. An inflow of 0 ml costs as much as one of 50 ml.

### For the owner to decide

- **A level line can fill up without ever starting a slug.** On the level each segment has a pool of its own, and each needs the whole plug. Take a level kilometre with README.md's plug of 200 L, gas at 3 m/s, and 10 ml of condensate on each metre every minute. With a 300 mm bore and the usual segments, slugs start at minute 1,999. With 1 m segments, or with a 150 mm bore, none ever does. The pipe fills with liquid while the gas goes on flowing, and then the step is refused as overfull. That follows the rules, but nothing warns that the plug has to be well below a segment's volume there. Should neighbouring pools count together?
- **A plug is slow at the foot of one long climb.** The line of bug 3, climbing instead and with no slugs, takes 0.02 s without a plug and 190 s with one of 200 L, though no slug starts. README.md says that each such step walks the climb, but its 0.3 ms is easy to read as nothing.
