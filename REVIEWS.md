# Reviews

The ticket "Five faults in ids, holds, readings and messages" fixed the bugs in both reviews below,
and the cases in questions 1, 11, 12 and 17. On the other questions, the owner kept the behavior.

## 2027-01-08, after "Record a strip once for the whole load"

One bug was found, in ids that read the same. None was found in a load's strips or the new refusal.

### What was tried
- The 24 given cases print the expected reports.
- 10,000 random clinics were compared with a separate model, written for this review, on statuses,
  kits, visits, due days and contradicted uses. They had many ties, mixed offsets, and strips on both
  loads and packs. None differed.
- Odd JSON: repeated keys, nulls, exponents, extreme numbers and years, a byte order mark, UTF-16,
  two documents, and a file cut at each byte. Each was read rightly or refused, and none panicked.
- Tokyo's midnight for shelf life and incubation, about 40 pairs of spellings, bad options, a linked
  file, the report piped back in, and the library from another project.
- Five years' tests, loads and 182,500 uses, with 3,000 packs on the shelf, took 1 s.

Each input below is a change to examples/morning.json, run with `--at 2027-01-08T08:30:00+09:00`,
unless it names another example.

### Bug: some ids that read the same count as different, so a used or held pack is released
NOTES.md says that ids which differ only in width, the kind of dash or a separately typed accent
count as a repeated id. README.md says that a use has to spell such an id as `packs` does. These
pairs get through:

| First | Second | They differ in |
|-|-|-|
| `P〜101` (U+301C) | `P～101` (U+FF5E) | the wave dash, as a Mac and Windows type it |
| `ガーゼ1` | `カ゛ーセ゛1` (U+309B) | a separately typed accent |
| `P-101` | `P﹣101` (U+FE63), `P﹘101` (U+FE58), `P⁃101` (U+2043), `P─101` (U+2500) | the dash |
| `¥1` | `￥1` (U+FFE5) | width |

- **A used pack is released.** Name P-101 by the first spelling, and add a use with the second:
  `"uses": [{ "visit": "V-1", "pack": "P～101", "load": "A-41", "at": "2027-01-07T15:00:00+09:00" }]`.
  The records should be refused, as they are for `P-101` and `Ｐ－１０１`. The program exited with 0,
  listed the pack as released, and didn't mention the use (rule 12).
- **One pack has two statuses.** Name P-101 by the first spelling and P-104 by the second. The
  records should be refused. The program listed one as released, and the other as held (rule 4).
- **A failed test holds nothing.** Rename machine B to `B～1`, list `B〜1` in the tables too, and put
  the failed test on `B〜1`. The records should be refused. The program released P-104 (rule 1).

### For the owner to decide
Each of these was seen, and follows the rules as they're written, but could hurt a patient or a user.

1. **Should a use whose pack isn't in `packs` be pointed out?** A use of `p-101` or `P- 101` from
   A-41 is taken for a pack that has left the shelf. P-101 is released, with no warning. It isn't
   clear whether the space in `P- 101` is one of the "spare spaces" in NOTES.md. If it is, that's part
   of the bug.
2. **Should more visits be followed up?** None is listed for these uses:
   - P-104 in examples/load_strips.json, whose load's strip failed. The ticket asks for that.
   - P-102, whose holding time was too short.
   - P-101 on two visits, at 15:00 and 16:00, both from A-41. The second visit had a used pack.
3. **Should a use be refused if its pack was in a running load?** A use of P-104 from A-41, at 17:30
   on the 7th, is accepted, though `packs` has it in the held B-17 from 17:00 to 18:00. No visit is
   listed. At 18:30 it's refused, but dropping P-104 from `packs`, as README.md advises once a pack
   has left the shelf, ends the refusal, and again no visit is listed.
4. **Should an overdue test be listed?** Make B's failed test `pending`, and replace P-104 by a use of
   it from B-17. The report mentions neither the test nor the visit. An unread test is listed while it
   incubates, but once it's overdue it shows only under the packs that it keeps waiting.
5. **Should a load's times be checked against its machine's other loads, or a longest cycle?**
   - A-41 on the 6th waits for a helix test. With `finished` mistyped as the 7th, the load lasts 25
     hours, the next morning's pass covers it, and P-101 is released.
   - In examples/spores.json, pass the second spore test, and move the implant to another load of
     machine A, from 12:00 to 14:00. It overlaps A-41, the test counts for both, and it's released.
6. **Should a failure that's older than every other record be pointed out?** Date B's failure 2026
   for 2027, and list it above B's pass, as a refusal's "oldest first" suggests. P-104 is released.
7. **Should a failure of a kind that the machine doesn't list be refused?** A failed `Helix` test of
   A on 2026-12-01 holds all of A's loads, however many `helix` tests pass afterwards.
8. **Should a pack's own failed strip cast doubt on its load?** In examples/load_strips.json, P-101
   is released from the load in which P-103's strip failed. For P-103 itself, see the open question
   in NOTES.md. Reprocessing it is the safe choice.
9. **Should pressure and drying limits be required?** With both left out of `hollow`, P-102 is
   released from a load with 220 s of holding, 0 kPa and no drying.
10. **Do kits need to be faster?** README.md gives 15 s for 30,000 packs with a kit each. That's so
    with one instrument to a kit, but with eight it took 62 s. It matters only if old packs and kits
    are kept, since 3,000 took 0.2 s.

## 2027-01-08, a second look

The code hasn't changed since the review above, so its bug and its questions stand. This one found
more ids that get through, and a small bug in a load with some of its readings left out.

### What was tried
- 2,000 packs with random tables, readings and ties were compared with a separate model, on the
  wording and order of a cycle's reasons, and on which instrument is named. None differed.
- Each field of the three examples was left out, or replaced by one of seven wrong values. Times,
  outcomes and readings were written in about 50 odd ways. None panicked. A pack was newly released only
  where the change removed a demand or what was known against it.
- The messages for 21 slips, in files with LF, CRLF or no line breaks. Shift JIS is refused.
- Slow pipes, closed streams, a full disk, Japanese file names and another time zone.
- The library, from another project. Records that are saved as JSON read back the same.
- A year's 36,500 packs and 32,850 uses took 0.4 s, or 0.7 s with eight implants to a pack. Ten
  years of four machines (108 MB), with 3,000 packs on the shelf, took 5 s.

The inputs are given as in the review above.

### Bug: two more invisible characters make an id count as different, so a used pack is released
This is of a kind with the bug above, but that one lists only characters that can be seen. NOTES.md
says that ids which differ only in invisible characters count as a repeated id, and that a name has
to start with a visible character. U+2800, the blank Braille cell, gets past both rules. So does
U+FFFC, which pasted rich text can leave behind, and which many fonts don't draw. Both are rare.

- **A used pack is released.** Add
  `"uses": [{ "visit": "V-1", "pack": "P-101\u2800", "load": "A-41", "at": "2027-01-07T15:00:00+09:00" }]`.
  The records should be refused, as they are with `\u200b`. The program exited with 0, and released
  P-101 (rule 12).
- **One pack has two statuses.** Rename P-101 to `P-104\u2800`. The records should be refused. The
  report showed P-104 both as released and as held (rule 4).
- **A pack has no id that can be seen.** Rename P-101 to `\u2800`. The records should be refused. The
  report had `Released (1)` above a blank line.

### Bug: a load that's known to be too cold or too hot leaves its packs waiting
Give A-41 `"readings": { "highest_celsius": 100 }`, as for a cycle that stopped before it was hot
enough. Its instruments need at least 134 °C, so its packs should be due for reprocessing. Rule 8
says so if something is known against a pack, even with other evidence missing, and README.md says
that nothing is known against a waiting one.

The program listed P-101, P-102 and P-103 as waiting, with reasons such as `the load has no reading
of its lowest temperature`. The 100 °C isn't in the report. They also wait with
`{ "lowest_celsius": 160 }`, where 137 °C is the most allowed, and with no readings in a load that
finished at 12:31, too soon for 180 s of holding. Nothing is wrongly released, but staff are sent to
look for readings that can't release the packs.

### For the owner to decide
Each of these was seen, and follows the rules as they're written.

11. **Should the message for a time with no offset suggest `+09:00`?** It says `must be a date and
    time, such as 2026-01-02T03:04:05Z`, and copying that `Z` moves a Tokyo time by nine hours. Let
    B's only tests be a failure at 08:00 and a pass at 12:00 on the 7th, and run B-17 from 09:00 to
    10:00. With `+09:00` on the load's times P-104 is held, and with `Z` it's released.
12. **Should a pass limit the hold of a failure in the same load?** In examples/spores.json, replace
    the pending test by a pass at 12:39 and a failure at 12:40, as for two vials in A-41. Move P-101
    to a load of machine A on the 6th. It's released, though it's held if both tests say 12:40.
13. **Should a visit be listed if `packs` has its pack in a held load?** Add a good load A-42, from
    17:05 to 17:50 on the 7th, and a use of P-104 from it at 18:30. P-104 is shown as both held and
    used, but no visit is listed. If P-104's own load is mistyped as `Ｂ-17` and the use names A-41,
    it only waits, and the report doesn't mention the use.
14. **Should a pass be believed before its test could have been read?** In examples/spores.json,
    pass the second spore test, and drop the uses and B's failure. At 13:15 on the 7th, 35 minutes
    into a test that takes 3 days to read, the implant is released.
15. **Should instruments and wrappings whose names read the same be refused?** List `ハンドピース` as
    hollow and `ﾊﾝﾄﾞﾋﾟｰｽ` as solid, and make P-102's handpiece the second. It's released after 200 s.
    Likewise `"pouch"` and `"pouch "` can have different shelf lives.
16. **Should unlikely limits and readings be pointed out?** P-102 is released if hollow's
    `min_hold_seconds` is 3.5, in minutes by mistake, or if A-41's `hold_seconds` is 1800 for 180.
17. **Should a mistake in the JSON name its pack or load?** The message has `*` for the id. A repeated
    pack gives `"packs.*, line 68": appears twice`, which is where its entry ends. In a file with no
    line breaks, like the given cases, it's just `"packs.*": appears twice`, even among 3,000 packs,
    and there's no report until someone finds it.
18. **Should README.md tell callers to read JSON only with `from_json`?** `json.decode<Records>` works
    too, but skips a misspelled field. With `use` for `uses` in examples/spores.json, the used P-102
    is released and V-2 isn't listed.
