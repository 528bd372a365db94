# Reviews

## 2027-01-07, at 3fd1653

One bug, of speed. No wrong answer, lost liquid or unexpected panic was found.

### What was tried

All of it was through callers that aren't committed, built with `stet build`.

- README.md's three examples, in a separate project that added the package. They print what it says.
- 40,000 random lines, up to 20 km long, with bores of 1 mm to 10 m and gas at 37 mm/s to 1 km/s. A lone slug did the same in one step as in 60.
- 359,000 corrections on those lines, among plugs and forgotten ids. Most were within a millimetre of another slug's end, a pool or the outlet. Each matched a new pipe that the same liquid entered at those places, at once and a step later. Correcting a slug to where it was changed nothing visible.
- Corrections in either order, back over a dip, and with another pipe's id. A holdup out of range, which panics as README.md says.
- Times on 500 km lines, level and hilly, with and without condensate, stalled slugs and long chains of merges.

### Bugs

**1. A level line with both condensate and slugs takes minutes, where either alone takes seconds.**

The input is two days of a level 500 km line with the usual segments, in steps of a minute. Each step lets 1 ml of condensate into each segment, and a slug enters every other step:

```stet
var pipe = Pipe.new(Layout { length_mm: 500_000_000, diameter_mm: 300 })
var flow = Flow { duration_ms: 60_000, gas_mm_per_s: 3000 }
flow.loose_liquid = List.filled_by(50_000, i => Inflow { volume_ml: 1, at_mm: i * 10_000 })
for minute in 0..2880 {
  flow.new_slugs = if minute % 2 == 0 { [Inflow { volume_ml: 500_000 }] } else { [] }
  _ = pipe.step(flow, _ => 0, (_, _, _) => 5000)
}
```

It should take seconds. The slugs alone take 1.1 s, and the condensate alone takes 3.8 s. Slugs and condensate together take 5 s on a line that has a dip every 2 km. A wet-gas line on a flat seabed is an ordinary case, and neither README.md nor NOTES.md warns of it.

It took **387 s**, and ended with 45 arrivals, 23,917 pools and 767,282,968 ml held. Lines of 50, 100 and 200 km took 4.6, 17 and 66 s. The 500 km line has only about five times the scoops of the 50 km one, and takes 85 times as long.

One slug is enough to show it. With 1 m segments, a slug crosses that line in 0.03 s if it's dry, and in 32 s if each segment holds 1 ml.

### For the owner to decide

The first three use the line of the ticket on corrections: 1 km of 200 mm pipe, with a dip at 400 m.

- **The order of corrections can change what arrives.** Two slugs of 500 L are tracked at 650 and 700 m, and both are really 50 m further on. Corrected from the outlet back, they arrive as two of 500 L. Corrected from the inlet on, as `slugs()` lists them, the first lands on the second's old place, and they arrive as one of 1,000 L. The merge is reported, but can't be undone. Should there be a way to correct several at once, or to refuse a place that isn't clear?
- **An id from another pipe now moves a slug.** NOTES.md accepts that it may give another slug's fate, but that was decided before corrections. Given one pipe's first id, another pipe moved its own first slug from 120 to 990 m, with no refusal and an empty report. Is that still acceptable?
- **A slug that's moved back onto its dip regains what it shed,** though the ticket says that one moved back doesn't. This is NOTES.md's open question. The slug of the ticket's case 5, corrected to 400,000 mm, holds 500,000 ml again and arrives with 185,839 ml. Corrected to 400,001 mm, it arrives with 21,693 ml. So near a dip, a small error in a reading can make an arrival far too small.
- **Stalled slugs are only free once all have stalled.** A step of 22 hours took 1 ms with 10,000 stalled slugs, 1 ms with one that moved, and 3 s with both.
- **`survivor_of` is slow on a very long chain of merges.** Asking it of each slug in a chain took 0.2 s for 10,000 slugs, and 17 s for 100,000.

These gaps, which the owner has already decided to keep, were tried again and are as NOTES.md and README.md say: a brief touch that's missed, a gentle slope in short segments, liquid that runs past a slug, a terrain that changes, pools that overfill in long steps, and very many slugs entering at once.
