# Notes

## Open questions about the spec

None.

## Rules that must always hold

1. No liquid is lost or made up. What enters during a step, minus what's delivered, is the change in the total held, to the millilitre. Nothing enters in a correction, so the total only falls by what that delivers.
2. After each step or correction the slugs lie in order, none overlaps another, and each is inside the pipe and long enough to hold its liquid.
3. A merged slug holds exactly the sum of the two volumes.
4. No slug vanishes unreported. Every merge is reported with both ids and the volumes that those slugs had, and every arrival with its volume and time.
5. Slugs grow in dips and thin on climbs. No slug is delivered, or ends a step or a correction, with a pool under it.
6. A lookup can read the caller's tables, but can never change them.
7. A step or a correction that's refused changes nothing.
8. Slugs only start as a step begins, and only if it has a plug and gas. Then every full pool that no slug has scooped starts one, and no other pool does. A pool is full when it holds at least its reserve plus the plug.
9. Each start is reported once, with exactly its pool's liquid. That liquid doesn't count as entering, and every rule about slugs holds for started ones too.
10. A step of 0 ms takes no liquid from a slug, except by merging or delivering it.
11. A correction takes no time, and the move costs the slug no liquid.
12. Rounding never changes a slug's loss over a whole climb, or a reserve, by more than 1 ml, however short the segments are.
13. A slug never takes up liquid before that liquid has been shed, and slugs that would never touch never merge. As long as no two touch, every volume, place, arrival time and fate is exactly what steps of 1 ms give, with the same gas and the same liquid entering and starting at the same times.

## Other rules

- A merged slug starts at the tail of the one behind, so any overlap pushes its front forward. That can take in a pool or merge it with the next slug, and so on, all in no time.
- Liquid that enters has its effect at once, even in a step of 0 ms. Slugs that touch merge, then each scoops up the pools under it, the leader first, and that repeats until nothing changes. If the step has a plug and gas, the full pools that are left then become slugs, all at once, and slugs merge and scoop again. Only then does any slug that reaches the outlet arrive.
- A pool's reserve is summed over the segment that it lies in and each after it, for as long as they climb. Each gives exactly its volume times its holdup at the step's gas velocity, and only the sum is rounded down.
- A slug sheds whole millilitres, and carries the fraction that's left over from one segment, step or climb to the next, and through a correction. A merged slug carries that of the one behind, whose tail it has.
- A plug below 1 ml is refused even in a step without gas. If more is wrong with that step, the refusal may name that instead.
- A new slug counts as behind an older one whose tail is at the same place, so the older id survives.
- A corrected slug counts as behind another whose tail is at its new place, so the other's id survives, whichever is older.
- A correction puts the tail on a whole millimetre. Even one to where the slug is now drops the fraction of a millimetre that it had gone beyond that.
- A correction only merges its slug with those that it touches at its new place. It jumps any in between, so slugs can change order.
- A step goes in rounds. Each lasts the most whole milliseconds in which the gas goes no further than a segment, but at least one, and ends early with the step, or when the leading slug arrives or drains. The slugs move one after another, the leader first, so the one ahead gets a pool that two reach in the same round. What a slug sheds in one millisecond can be taken up by those behind it from that same millisecond on. Merges and arrivals are found as the round ends, so a slug that runs into another on its way out can arrive up to a round late.
- Merges or drained slugs that are found in the same round are reported from the inlet on.
- Slugs that have met merge before any is delivered. A slug that reaches the outlet first is gone, so nothing can catch it while it would still be flowing out.
- A pool lies at the start of a segment. Loose liquid on the level stays in its segment, and never leaves by either end of the pipe except in a slug.
- Room for a step's liquid is judged as the step begins, before anything is delivered.
- Gas never flows backward. Slugs stand still without gas, and where the holdup is 100%. Once all of them have stood still for a round, the rest of that step is skipped, and the lookups aren't asked again in it.

### Decided by the owner

These were open questions. The owner has chosen to keep each as it is, with its warning.

- **Slugs merge as soon as they touch.** The spec says "when a tail overtakes the next slug's front", and also that slugs never overlap. So two merge as soon as the tail of one meets the front of the one behind it.
- **Slugs trade liquid with pools.** A slug always fills the bore, so to thin is to lose volume and length. What it loses runs back to a pool at the foot of the climb, and it grows by scooping up the pools that it reaches. Pools count in the total held. A dry dip grows nothing.
- **Speeds and losses follow README.md's formulas.** They haven't been compared with a real line, so an engineer should look at them before sizing equipment.
- **A brief touch can be missed,** since slugs are only compared after each round. So the size of an arrival can depend on the step. With gas at 1 m/s, two slugs of 706 L that touch for a second or so arrive as one in steps of 1 s, and as two in steps of 5 s. For the same reason, an arrival at 1 s can be reported at 10 s.
- **Elevation is in whole millimetres,** so a segment that rises less than one may be read as level. On a kilometre that climbs 0.05% with a holdup of 5%, a slug of 100 m arrives as 53 m with the usual 10 m segments, 77 m with 1 m segments, and 98 m with 10 cm ones. README.md warns of it.
- **A slug doesn't catch liquid that runs past it.** Loose or shed liquid goes straight to its pool, even through a slug that's in the way. And a pool has no length, so a slug that enters just beyond it gets none, however large it is. Both make that slug smaller than it might really be.
- **The terrain is taken to stay as it is.** If a later step is given another, pools don't move, a slug on a climb may still drain to where its foot was, and loose liquid may run to where it ran before.
- **An id only has a meaning in the pipe that gave it out,** and in later copies of that pipe. In another it may silently give some other slug's fate, or correct the wrong slug.
- **Letting in very many slugs in one step can be slow.** Listed from the outlet back, 10,000 take about 0.1 s, and 100,000 take about 12 s.
- **A corrected slug is treated like one that enters at its new place.** It merges, scoops and arrives at once, and the correction returns a report of that. So it can lose its id to one ahead, and no later correction can part them. And one that's put back on top of the dip that it shed into does take that liquid up again, though moving back gives it none otherwise.
- **Slugs are corrected one at a time,** so the order can decide whether two merge.
- **On the level, each segment's pool needs the whole plug.** Neighbouring pools don't count together, so a line can fill without starting a slug.
- **Stalled slugs cost time while any other moves, and following a very long chain of merges is slow.**
