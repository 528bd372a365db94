# Notes

## Open questions about the spec

- **When exactly do two slugs merge?** The spec says "when a tail overtakes the next slug's front", and also that slugs never overlap. A slug's tail can't pass the front of the one ahead without overlapping it first. So two slugs merge as soon as the tail of one meets the front of the one behind it, even if they only touch.
- **Where does a slug's liquid go on a climb, and where does it come from in a dip?** The spec has slugs thin and grow, and yet conserves liquid. Here what a slug loses runs back to a pool at the foot of the climb, and a slug grows by scooping up the pools that it reaches. Pools count in the total held. A dry dip grows nothing.
- **How fast does a slug go, and how much does it lose?** The spec gives no formula. README.md gives the ones that were chosen. They haven't been compared with a real line, so an engineer should look at them before sizing equipment.
- **Should a full dip start a slug by itself?** The spec only speaks of tracking slugs, so it doesn't. A pool waits, however large, until a slug comes by.

## Rules that must always hold

1. No liquid is lost or made up. What enters during a step, minus what's delivered, is the change in the total held, to the millilitre.
2. After each step the slugs lie in order, none overlaps another, and each is inside the pipe.
3. A merged slug holds exactly the sum of the two volumes.
4. No slug vanishes unreported. Every merge is reported with both ids, and every arrival with its volume and time.
5. Slugs grow in dips and thin on climbs.
6. A lookup can read the caller's tables, but can never change them.
7. A step that's refused changes nothing.
