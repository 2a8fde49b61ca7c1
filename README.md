# Instrument Pack Release

This program tells the staff of a dental office in Tokyo which sterilized instrument packs may be
used. It checks their records of packs, loads, indicator strips and machine tests against the
clinic's own acceptance tables. Each pack comes back **released**, **waiting** for evidence, or
**due for reprocessing**, with the reasons. The report also lists the treatment kits that are left
incomplete, and the visits to follow up. It's a Stet library, with a small command that drives it.

## Getting the morning report

Run these two commands in this folder:

    stet build
    tmp/main examples/morning.json --at 2027-01-08T08:30:00+09:00

The second one prints this report:

    Instrument packs at 2027-01-08 08:30, Tokyo time

    Released (1)
      P-101

    Waiting (1)
      P-103
        - no result yet for the type 4 strip

    Due for reprocessing (2)
      P-102
        - the holding time was 200 s, but handpiece needs at least 210 s
      P-104
        - held by the failed helix test of machine B at 2027-01-08 08:00

    Incomplete kits (2)
      filling
        - lacks 1 × mirror
        - lacks 1 × handpiece
        - pack P-102 isn't released
      extraction
        - lacks 1 × mirror
        - lacks 2 × forceps
        - pack P-103 isn't released
        - pack P-104 isn't released

    Failed machine tests (1)
      helix test of machine B at 2027-01-08 08:00
        - holds every load since the pass at 2027-01-07 08:00, until that test passes again

Two more sections, "Incubating machine tests" and "Visits to follow up", are printed when they have
entries, as in [examples/spores.txt](examples/spores.txt).

With no file the command reads standard input, and with no `--at` it uses the clock. It exits with 0
after a report, whatever the statuses. It exits with 1 if the records are refused, 2 for a bad
option or an unreadable file, and 3 if the report couldn't be written.

## Writing the records

The records are one JSON file. Start from [examples/morning.json](examples/morning.json), but **its
limits are only illustrations,** so replace them with those for your own machines and instruments.
[examples/load_strips.json](examples/load_strips.json) has strips that serve a whole load, and
[examples/spores.json](examples/spores.json) has a spore test, an implant and uses. A field marked ?
may be left out.

| Part | Each entry has |
|-|-|
| `tables.machines` | `tests`: each kind of test that it needs, and how many days a pass lasts. `incubation_days`?: how many days each kind takes to read |
| `tables.instruments` | `category` |
| `tables.categories` | `strips`: the kinds that it needs. `cycles`: those that suit it, each with `min_celsius`, `max_celsius`, `min_hold_seconds`, `min_kpa`?, `min_drying_seconds`?. `load_tests`?: the kinds of machine test that must pass in the pack's own load |
| `tables.wrappings` | `cycles` that suit it, `shelf_days` |
| `machine_tests`? | `machine`, `kind`, `at` (when it ran, not when it was read), `outcome` |
| `loads`? | `machine`, `cycle`, `started`, `finished` (when drying ended), `readings`?: `lowest_celsius`?, `highest_celsius`? and `lowest_kpa`? during the holding time, `hold_seconds`?, `drying_seconds`?. `strips`?, in the same form as a pack's |
| `packs`? | `contents`? (a count of each instrument), `load`?, `wrapping`?, `condition`?, `strips`? (each a `kind` and an `outcome`?), `kit`? |
| `kits`? | `needs`: a count of each instrument |
| `uses`? | `visit` (a name), `pack`, `load` (the one that the pack was from when it was used), `at` |

An outcome is `passed`, `failed` or `pending`. A condition is `intact`, `torn`, `wet`, `opened` or
`unchecked`. The last of each is the default, but a machine test has to give its outcome, even if
that's `pending`. Days are calendar days in Tokyo, counting the first, so a test that lasts 1 day
lasts until midnight. Uses may be in any order.

When a pending result is read, or a pack is reprocessed, replace its entry. Drop the packs that have
left the shelf. **Keep old machine tests,** since holds are worked out from them, and keep each load
that a test failed in or that a use names.

The time that a report takes grows with packs × (tests + kits). On one machine, a year's 33,600
packs took 0.1 s, or 0.2 s with 30,240 uses, and five years' packs took 2 s. With a kit for each
pack and every kit incomplete, 2,000 packs took under 0.1 s. But 30,000 took 2.4 s with one
instrument to a kit, and 10 s with eight.

## How a pack is judged

A pack is **released** if all of this is so:

- It has contents, and they're all in the tables.
- Its load has finished, in a cycle that met every limit of every instrument in the pack.
- Each kind of strip that it needs is on it or on its load. All of the load's strips passed. So did
  all of its own, except that one may be unread if the load has that kind.
- Its wrapping is intact, suited the cycle and hasn't expired.
- Its machine had a current pass of each kind of test.
- Each kind in its instruments' `load_tests`, such as an implant's spore test, passed in its load.
- No failed test holds its load, and no unread test would hold it by failing, unless that test is
  still incubating.
- It hasn't been used at or after the start of its load.

A pack is **due for reprocessing** if any of this is so:

- A failed test holds its load.
- A strip of its own or of its load failed.
- Its wrapping is damaged or expired.
- Its cycle isn't listed for the wrapping or for one of its instruments.
- A reading missed a limit, or a missing reading couldn't have met its limit.
- It has been used at or after the start of its load.

Every other pack is **waiting.** Nothing is known against it, but some evidence is missing.

### Machine tests

A failed test holds its machine's loads from the last pass of the same kind until the next one.
Testing the machine again doesn't rescue a load that had already started. But a pass that ran
between the load and the failure, and is only read or entered later, does lift the hold. A test ran
*in* a load if it's on that machine, from `started` to `finished`, inclusive.

A `pending` test is incubating until its `incubation_days` run out. A failure holds loads as usual,
however soon it's read. **A pass has to last through the next test's incubation,** since an
incubating test covers no load. So a weekly test that takes 3 days to read needs a pass that lasts
10 days, and not 7.

### Missing readings

A missing reading couldn't have met its limit in just these cases:

| Missing | On record | The reason that's given |
|-|-|-|
| The lowest temperature | The highest is below the minimum | `the highest temperature was 100 °C, but mirror needs at least 134 °C` |
| The highest temperature | The lowest is above the maximum | `the lowest temperature was 160 °C, but mirror allows at most 137 °C` |
| The holding or drying time | The whole load was shorter than its minimum | `the load lasted 60 s, but mirror needs a holding time of at least 180 s` |

Exactly at the limit, the pack still waits. Nothing more is inferred, so it also waits if the load
was long enough for each of the two times, but not for both.

### One strip for a whole load

A strip that's recorded on a load counts for every pack in it, so a pack's own entry of that kind
can be left out, or left `pending`. **A pack's own failed strip still counts,** even if the load's
passed. If a load lists a kind twice, both count. A load's strip isn't a machine test, so it holds
no other load.

### Kits and visits

A kit is listed as incomplete if its released packs don't supply all that it needs.

A visit is listed if it used a pack from a load that a failed test holds, whether the use came
before the test or after it. **Only failed machine tests are traced.** An unread test, a failed
strip, a missed limit or a bad wrapping lists no visit.

## When the records are refused

One mistake refuses the whole file. There's then no report, and the message gives the first mistake
that was found.

### Mistakes of form

These are found as the JSON is read:

- A field is unknown, is missing or has the wrong kind of value, or a field or an id is repeated.
- A name has a control character, or doesn't start with a visible character.
- A time has no offset from UTC. Any offset is accepted, and the message suggests `+09:00`.
- A reading or a limit has more than two decimal places. It's never rounded.
- A count or a number of days is less than 1, or incubation days aren't a whole number from 1 to 30.
- A load finishes before it starts, or a lowest temperature is above its highest, in a load's
  readings or a cycle's limits.
- A machine has no kind of test, or a category has no kind of strip.

The message names the entry, as in `"packs.P-101, line 79": appears twice`. If the whole entry is at
fault, the line is that of the comma or brace after it.

### Records that can't be true

These are looked for next, in this order:

1. **A machine test is on a machine that isn't in the tables, or is dated after the report.** So
   `--at` can't look back past the latest test.
2. **A pack names a kit that isn't listed.**
3. **Two machines, loads, packs or kits have ids that read the same,** as defined below.
4. **The tests of one kind on one machine aren't listed oldest first,** whatever their outcomes.
   Times are compared as moments, whatever their offsets. Tests at the same moment may come in
   either order, and other kinds and machines may be mixed in anywhere. A wrong date that leaves the
   order intact can't be noticed.
5. **A load's holding and drying times don't fit in it.** Neither may be negative, and together they
   may not be longer than the time from `started` to `finished`. One that's left out adds nothing. A
   wrong reading that still fits can't be noticed.
6. **A cycle has a limit of zero or less,** even if no pack uses it. A wrong limit that's above zero
   can't be noticed.
7. **A machine has incubation days for a kind that isn't in its `tests`.**
8. **A use can't be traced, or contradicts `packs`.** It has to name a load that's on record, from a
   machine in the tables, and can't be dated before that load finished or after the report. Its pack
   needn't be in `packs`, but an id that reads the same as one there has to be spelled the same. It
   contradicts `packs` if that has its pack in another load, which started no earlier than the use's
   own load and had finished by the time of the use. Once the pack's entry is dropped or replaced,
   that mistake can't be noticed.
9. **A pass and a failure of one kind ran in one load at different times.** The pass would cut the
   failure's hold short, so give tests from one load, such as two vials, the same time. Unread tests
   aren't checked. **This needs the load on record.** Without it, the pass limits the hold as any
   other does.

### Ids that read the same

Ids read the same if they differ only in these ways:

- They differ in case, as `p-101` and `P-101` do.
- They differ in spaces, except that digits with space between them stay apart. So `P- 101` reads as
  `P-101`, but `P-1 11`, `P-11 1` and `P-111` are three ids.
- They differ in width, as `Ｐ－１` and `P-1` do, or `￥` and `¥`.
- They have different dashes. U+2010 to U+2015, U+2043, U+2212, U+2500, U+FE58, U+FE63 and `ー` read
  as `-`, and `〜` reads as `～`.
- One has a separately typed accent, as in `カ゛` and `ガ`.
- One has invisible characters, which include U+2800 and U+FFFC.

**Other near misses are different ids,** such as `P101`, `P-1O1`, or a letter from another alphabet.
A use of `P101` is taken for a pack that has left the shelf, and `P-101` can still be released.

## Using the library

In your own project, run `stet add FOLDER clinic/pack_release`, with this project's folder. Read a
`Records` from JSON, or build one from the types that pack_release.stet lists, and pass it to
`assess`. The library uses no files and no clock.

```stet
import clinic/pack_release { PackId }

fn ready_packs(source: Str, now: Moment) -> List<PackId> {
  assessment = pack_release.assess(pack_release.from_json(source), now)
  assessment.packs.filter((_, found) => found.status() == :released).keys()
}
```

**Read JSON only by `from_json`.** `json.decode` skips a misspelled field, which can release a used
pack: with `use` typed for `uses`, every use is lost.

The reasons are the cases in src/findings.stet. `render` puts an assessment into words, and
`describe_bad_record` does that for a refusal. The assessment's `incubating` has each incubating
test with the day that it's due, and `follow_ups` has each visit to follow up with its uses from
held loads. Records can't be built with incubation days outside 1 to 30, so check a number from
outside with `IncubationDays.of`.

## What's proved

The proofs hold for every answer from `assess`, whether the records came from JSON or were built
without it. They match ids exactly, and which ids read the same is only tested.

**These rules are proved:**

- Every pack has exactly one status. It's released if, and only if, it meets the first list under
  "How a pack is judged", and due for reprocessing if, and only if, it meets the second. Those lists
  are `is_fit_for_use` and `is_spoiled` in src/release.stet.
- The records are refused if, and only if, they have one of the mistakes under "Records that can't
  be true". That list is `has_bad_record` in src/refusals.stet.
- Each failed test is listed once, with the last pass before it and the first pass after it, of the
  same kind on the same machine. Nothing else is listed as a hold, and every pack from a load that a
  listed hold covers is due for reprocessing.
- Just the incubating tests are listed as such, in the order of the records.
- Just the incomplete kits are listed, each with exactly how many of each instrument it lacks, and
  which of its packs aren't released.
- Just the visits with a use that names a held load are listed, each with just those uses, in the
  order of the records.

**So are these safeguards,** which src/safety.stet states apart from the rules, in case a rule is
wrong.

- No pack becomes released by losing the record of a machine's pass, by having more kinds of
  instrument packed with its own, or by sitting on the shelf once its load has finished.
- A pack that's due for reprocessing stays so as time passes. Once its load has started, a test that
  comes after all those on record doesn't change that.
- Whatever its readings say, a released pack's load lasted long enough for the holding and drying
  that each of its instruments needs. Whatever the tables say, the load's holding time and lowest
  temperature are above zero.
- Whichever readings are missing, a pack is due for reprocessing if a temperature on record is
  outside the range of one of its instruments, or its load was shorter than the holding time or the
  drying time that one needs.
- Leaving out some of a load's readings never makes its cycle suit an instrument, and never makes it
  count against one.
- No pack is released while a strip of its load is failed or unread, and a pack with a failed strip
  of its own is due for reprocessing. A load's strip counts for no pack from another load.
- A pass never shortens the hold of a failure from the same recorded load. The records are refused,
  or the failure holds every pack that it would hold without that pass.
- A wrong date can't hide a failure that's listed in its true place among that machine's tests of
  its kind. The records are refused, or it still holds each load between the passes above and below
  it. One that's also listed in the wrong place can hold the wrong loads.
- Leaving machine tests unread releases no pack that reading them wouldn't, unless one is a failure
  that's still incubating. No test incubates for more than 30 days, and each pack has the same
  status with an incubating test as without it.
- A pack that needs a test in its own load, such as an implant, isn't released while every test of
  that kind on its machine since the load started is unread, even if they're incubating.
- A pack that has been used is released only from another load, which started after the use.
- Naming an older load in a use doesn't hide the visit, as long as `packs` has the pack in the held
  load, and that load had finished by the time of the use. The records are refused, or the visit is
  listed.
- No pack is judged if another pack, or a use, has a second spelling of its id.

## What's only tested

The proofs begin at a `Records` and end at an `Assessment`, and they don't cover a pack's reasons.

- **Reading the JSON is tested, with its defaults and its mistakes of form.** Each field of a
  released pack's evidence is left out in turn, and the pack has to wait or the records be refused.
  No field of the example's evidence, left out or null, releases another pack.
- **Which ids read the same is tested** on generated pairs of spellings, and on each of Unicode's
  capital letters, spaces and width forms.
- **The reasons and the printed report are tested,** including the day that an incubating test is
  due and the order of the visits. Each reason's wording has a test. Generated logbooks go in as
  JSON, and the printed statuses, reasons, kits, failed tests, incubating tests and visits are
  compared with a separate model's. They have up to three packs to a load, events at the same time,
  tests during a load, strips on loads, uses, and their own incubation days and load tests. But they
  have one set of limits, and a fixed list of flaws.
- **What a refusal says is tested,** and so is which of several mistakes it gives. In a message
  about the JSON, generated ids and names have to come back as they were typed, and the offset
  that's suggested for a time has to be Tokyo's.
- **The command is tested** with each of its exit codes, and the built program is run on a year's
  records. The library is also tried from another project.

Nothing can check that the tables are clinically right, or that the records are true. So it can't be
noticed if a failed test, a use, a strip beyond those needed or an instrument in a pack was never
entered at all.

To check all of this, run `stet prove --thorough`, and then `stet test --thorough --scripts`.
