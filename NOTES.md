# Notes

## Open questions about the spec

None.

## Rules that must always hold

1. No liquid is lost or made up. What enters during a step, minus what's delivered, is the change in the total held, to the millilitre. Nothing enters in a correction or when a pool starts a slug, and a merged slug holds exactly the sum of the two volumes.
2. After each step or correction the slugs lie in order, none overlaps another, and each is inside the pipe and long enough to hold its liquid.
3. No slug starts or vanishes unreported. Each start is reported once, with exactly its pool's liquid. Every merge is reported with both ids and the volumes that those slugs had, and every arrival with its volume and time.
4. Slugs grow in dips and thin on climbs. No slug is delivered, or ends a step or a correction, with a pool under it.
5. A lookup can read the caller's tables, but can never change them.
6. A step or a correction that's refused changes nothing.
7. Slugs only start as a step begins, and only if it has a plug and gas. Then every full pool that no slug has scooped starts one, and no other pool does. A pool is full when it holds at least its reserve plus the plug. Every rule about slugs holds for started ones too.
8. A correction takes no time. Neither it nor a step of 0 ms takes liquid from a slug, except by merging or delivering it.
9. Rounding never changes a slug's loss over a whole climb, or a reserve, by more than 1 ml, however short the segments are.
10. A slug never takes up liquid before that liquid has been shed, and slugs that would never touch never merge. As long as no two touch, every volume, place, arrival time and fate is exactly what steps of 1 ms give, with the same gas and the same liquid entering and starting at the same times.

## Other rules

- Slugs settle in no time, after liquid has entered, after a correction and after each round. Those that touch merge, then each scoops up the pools under it, the leader first, and that repeats until nothing changes. Only then does a slug that reaches the outlet arrive. It's then gone, so nothing can catch it while it would still be flowing out.
- The full pools of a step all become slugs at once, before any of them merges and before any slug arrives.
- A step goes in rounds. Each lasts the most whole milliseconds in which the gas goes no further than a segment, but at least one, and ends early with the step, or when the leading slug arrives or drains. The slugs move one after another, the leader first, so the one ahead gets a pool that two reach in the same round. What a slug sheds in one millisecond can be taken up by those behind it from that same millisecond on.
- Once every slug has stood still for a round, the rest of that step is skipped, and the lookups aren't asked again in it.
- Merges or drained slugs that are found in the same round are reported from the inlet on.
- A slug that enters or is corrected counts as behind another whose tail is at the same place, so the other's id survives.
- A slug sheds whole millilitres, and carries the fraction that's left over from one segment, step or climb to the next, and through a correction. A merged slug carries that of the one behind, whose tail it has.
- A correction puts the tail on a whole millimetre. Even one to where the slug is now drops the fraction of a millimetre that it had gone beyond that.
- A pool lies at the start of a segment. Loose liquid on the level stays in its segment, and never leaves by either end of the pipe except in a slug.
- Room for a step's liquid is judged as the step begins, before anything is delivered.
- A plug below 1 ml is refused even in a step without gas. If more is wrong with that step, the refusal may name that instead.
