# Notes

## Open questions
None.

## Rules that must always hold
1. Every pack has exactly one status.
2. A pack whose evidence is all there, and all good, is released.
3. Missing evidence never releases a pack. That includes a reading, and the result of a machine test
   unless the test is still incubating. An incubating test never releases a pack that wouldn't be
   released without it.
4. A pack is due for reprocessing if something is known against it, and never just because evidence
   is missing.
5. A failed machine test holds every load since that machine's last passing test of the same kind.
   A pass from the same recorded load never shortens that hold.
6. A pack is judged by its most demanding instrument.
7. No pack is released if a strip of its own has failed, whatever its load's show, or while a strip
   of its load is failed or unread. A load's strip counts for no pack from another load.
8. A pack with damaged or expired wrapping is never released.
9. A used pack is never released until it's been sterilized again.
10. A visit is listed if, and only if, it used a pack from a held load.
11. A kit is reported as incomplete unless released packs supply everything that it needs.
12. No pack is judged from records that have tests out of order, readings that don't fit in their
    load, a limit of zero or less, or two spellings of its id, as README.md defines them.

## Other rules
- A hold with no earlier pass reaches back to the machine's first load, and one with no later pass
  hasn't ended.
- At the ends of a hold, ties go against release. A pass at the same time as a failure doesn't limit
  its hold, and the load that the pass at either end ran in is held. An unread test reaches just as
  far.
- A pass covers the load that it ran in and later ones, and never an earlier one.
- An unread machine test never incubates if its machine has no `incubation_days` for its kind.
- An incubating test is listed even if a later test has passed, or no pack depends on it.
- A failed or unread machine test or strip counts even if the tables don't ask for its kind.
- `load_tests` may name a kind that the load's machine doesn't list. The pack still needs that pass.
- An unknown load, instrument, category or wrapping, or a load's unknown machine, leaves a pack
  waiting. That goes for a used pack whose load isn't given or has no record too, since it may have
  been sterilized again.
- A use isn't refused for naming another load than `packs` does, if the one in `packs` has no
  record.
- A pack's own failed strip, a damaged wrapping or an instrument that the cycle didn't suit counts
  against that pack alone.
- If a load's strip and a pack's own strip of the same kind both failed, only the load's is given as
  a reason.
- A use that's entered twice gets two lines, and so does a load's failed or unread strip.
- A limit on pressure or drying that's left out isn't checked, and needs no reading, since not every
  machine prints those.
- The most demanding instrument is found for each reading, since one may need the longest time while
  another stands the least heat. A reading exactly at its limit meets it.
- Where a reason says how long a load lasted, that's rounded down to a hundredth of a second. It's
  taken from `started` and `finished`, even if the load is still running.
- Shelf life counts from the day that the load started.
- A kit counts only the packs that name it, and needs only enough of them to be released. One that
  needs nothing is always complete.
- Names may be in any language, and match exactly. So `A` and full-width `Ａ` differ, and two
  spellings of a visit's name are two visits.
- Where ids are checked for reading the same, case is folded by Unicode's rules, so `ß` reads as
  `SS`. A digit is 0 to 9 in any script, so `①` and `一` aren't. An invisible character isn't a
  space, and doesn't keep two digits apart.
- A message about the JSON gives an id with JSON's escapes undone, and a control character as its
  bytes, such as `\x0a`. std cuts the place short at 1,000 bytes, and its line number with it.
