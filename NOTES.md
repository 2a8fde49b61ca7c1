# Notes

## Open questions
- **Is a held load waiting, or due for reprocessing?** Here it's due for reprocessing. A later pass
  shows that the machine works again, not that it worked then, so there's nothing to wait for.
- **Does a hold reach past the failed test?** Here it does, up to the next pass of the same kind.
- **Should a test with no result yet, such as a spore test in the incubator, stop earlier loads?**
  Here it stops only the loads from that test on. Otherwise the whole shelf would wait every week.
- **Does one bad pack condemn its load?** Here a failed strip, a damaged wrapping or an instrument
  that the cycle didn't suit counts against that pack alone.

## Rules that must always hold
1. A failed machine test holds every load since that machine's last passing test of the same kind.
2. A pack is judged by its most demanding instrument.
3. Missing evidence never releases a pack.
4. Every pack has exactly one status.
5. A pack with a failed strip, or with damaged or expired wrapping, is never released.
6. A pack whose evidence is all there, and all good, is released.
7. A kit is reported as incomplete unless released packs supply everything that it needs.
