# Notes

## Open questions
None.

## Rules that must always hold
1. Every pack has exactly one status.
2. A pack whose evidence is all there, and all good, is released.
3. Missing evidence never releases a pack. That includes a reading, and the result of a machine test
   unless the test is still incubating. An incubating test never releases a pack that wouldn't be
   released without it.
4. A pack is due for reprocessing if something is known against it, and never just because evidence
   is missing.
5. A failed machine test holds every load since that machine's last passing test of the same kind.
   A pass from the same recorded load never shortens that hold.
6. A pack is judged by its most demanding instrument.
7. No pack is released if a strip of its own has failed, whatever its load's show, or while a strip
   of its load is failed or unread. A load's strip counts for no pack from another load.
8. A pack with damaged or expired wrapping is never released.
9. A used pack is never released until it's been sterilized again.
10. A visit is listed if, and only if, it used a pack from a held load.
11. A kit is reported as incomplete unless released packs supply everything that it needs.
12. No pack is judged from records that have tests out of order, readings that don't fit in their
    load, a limit of zero or less, or two spellings of its id, as README.md defines them.

## Other rules
- A held load is due for reprocessing, since a later pass shows that the machine works again, and
  not that it worked then.
- A hold runs on past the failed test, to the next pass of the same kind. With no earlier pass, it
  reaches back to the machine's first load.
- An unread machine test makes every load that its failure would hold wait, unless it's incubating.
  One with no `incubation_days` for its kind and machine never is.
- An incubating test is listed even if a later test has passed, or no pack depends on it.
- `load_tests` may name a kind that the load's machine doesn't list. The pack still needs that pass.
- A used pack whose load isn't given, or has no record, waits, since it may have been sterilized
  again.
- A use isn't refused for naming another load than `packs` does, if the one in `packs` started
  before the use's own, was still running at the time of the use, or has no record.
- A use that's entered twice gets two lines. Two spellings of a visit's name are two visits.
- A machine test must give its outcome, or the records are refused.
- A pass covers the load that it ran in and later ones, and never an earlier one. A test at the very
  moment that a load starts or finishes ran in that load, so a pass then covers it.
- At the ends of a hold, ties go against release. A pass at the same time as a failure doesn't limit
  its hold, and the load that the pass at either end ran in is held. An unread test reaches just as
  far.
- A failed or unread machine test or strip counts even if the tables don't ask for its kind.
- A pack's own failed strip, a damaged wrapping or an instrument that the cycle didn't suit counts
  against that pack alone.
- If a load's strip and a pack's own strip of the same kind both failed, only the load's is given as
  a reason.
- A load's strip that's listed twice as failed, or as unread, gets two lines.
- Limits for pressure and drying are optional, since not every machine prints those readings. One
  that's left out isn't checked, and needs no reading.
- The most demanding instrument is found for each reading, since one may need the longest time while
  another stands the least heat. A reading exactly at its limit meets it.
- Where a reason says how long a load lasted, that's rounded down to a hundredth of a second. It's
  taken from `started` and `finished`, even if the load is still running.
- One kind of strip never stands in for another.
- Shelf life counts from the day that the load started.
- A pack with both a fault and missing evidence is due for reprocessing.
- A kit counts only the packs that name it, and needs only enough of them to be released. One that
  needs nothing is always complete.
- Names match exactly, so `A` and full-width `Ａ` differ. They may be in any language, but have to
  start with a visible character, and have no control characters.
- Where ids are checked for reading the same, case is folded by Unicode's rules, so `ß` reads as
  `SS`. A digit is 0 to 9 in any script, so `①` and `一` aren't. An invisible character isn't a
  space, and doesn't keep two digits apart.
- An unknown load, instrument, category or wrapping, or a load's unknown machine, leaves a pack
  waiting. A cycle that isn't listed for one of its instruments, or its wrapping, is a fault.
- The records are refused whole if a machine test is on an unknown machine or dated after the time
  of the report, since a failure could then hold the wrong loads. So `--at` can't look back past the
  latest test. They're also refused for an unlisted kit, a repeated id or an unknown field.
- Each machine needs at least one kind of test, and each category at least one kind of strip.
- A time needs its offset from UTC. Any is accepted, but a message suggests `+09:00`.
- A reading or a limit has at most two decimal places, and is never rounded.
- A message about the JSON gives an id with JSON's escapes undone, and a control character as its
  bytes, such as `\x0a`. std cuts the place short at 1,000 bytes, and its line number with it.
