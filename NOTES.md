# Notes

## Open questions
- **Is a held load waiting, or due for reprocessing?** Here it's due for reprocessing. A later pass
  shows that the machine works again, not that it worked then, so there's nothing to wait for.
- **Does a hold reach past the failed test?** Here it does, up to the next pass of the same kind.
- **Should a test with no result yet, such as a spore test in the incubator, stop earlier loads?**
  Here it does: every load that its failure would hold is waiting, since missing evidence never
  releases a pack. The cost is that up to a week's packs from that machine wait while a weekly spore
  test incubates. The alternative is to let them be used, and recall them if it fails.
- **May a machine test's outcome be left out?** Here it may not, and the records are refused. Read
  as `pending`, a failure that someone forgot to write would leave its loads waiting for good.
- **Does one bad pack condemn its load?** Here a failed strip, a damaged wrapping or an instrument
  that the cycle didn't suit counts against that pack alone.
- **Should records that are well formed but unlikely be refused?** Here they're believed, and each
  of these can release a pack: a failed test dated a year too early, a holding time longer than its
  whole load, and a limit that's zero or negative. The alternatives are to require the tests in date
  order, the readings to fit in the load, and the limits to be positive.
- **Must the tables give limits for pressure and drying?** Here one that's left out isn't checked,
  and needs no reading, so a forgotten limit looks like a deliberate one.

## Rules that must always hold
1. A failed machine test holds every load since that machine's last passing test of the same kind.
2. A pack is judged by its most demanding instrument.
3. Missing evidence never releases a pack, and that includes the result of a machine test.
4. Every pack has exactly one status.
5. A pack with a failed strip, or with damaged or expired wrapping, is never released.
6. A pack whose evidence is all there, and all good, is released.
7. A kit is reported as incomplete unless released packs supply everything that it needs.
8. A pack is due for reprocessing if something is known against it, and never just because evidence
   is missing.

## Other rules
- With no earlier pass, a hold reaches back to the machine's first load.
- Ties go against release. A pass at the same time as a failure doesn't limit its hold, and a load
  that was running at the time of the pass at either end of a hold is held. An unread test reaches
  just as far.
- A pass covers the load that it ran in and later ones, and never an earlier one.
- A failed or unread machine test or strip counts even if the tables don't ask for its kind.
- The most demanding instrument is found for each reading, since one may need the longest time while
  another stands the least heat. A reading exactly at its limit meets it.
- One kind of strip never stands in for another.
- Shelf life counts from the day that the load started.
- A pack with both a fault and missing evidence is due for reprocessing.
- A kit counts only the packs that name it, and needs only enough of them to be released. One that
  needs nothing is always complete.
- Names match exactly, so `A` and full-width `Ａ` differ. They may be in any language, but have to
  start with a visible character, and have no control characters.
- Two machines, loads, packs or kits whose ids differ only in width, spare spaces, invisible
  characters, the kind of dash or a separately typed accent count as a repeated id. Ids that differ
  in case, or in letters of different alphabets, don't.
- An unknown load, instrument, category or wrapping, or a load's unknown machine, leaves a pack
  waiting. A cycle that isn't listed for one of its instruments, or its wrapping, is a fault.
- The records are refused whole if a machine test is on an unknown machine or dated after the time
  of the report, since a failure could then hold the wrong loads. So `--at` can't look back past the
  latest test. They're also refused for an unlisted kit, a repeated id or an unknown field.
- Each machine needs at least one kind of test, and each category at least one kind of strip.
- A time needs its offset from UTC. A reading or a limit has at most two decimal places, and is
  never rounded.
