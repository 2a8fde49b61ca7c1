# Instrument Pack Release

A Stet library, with a small command, that decides which sterilized dental instrument packs may be
used. It checks a clinic's records against that clinic's own acceptance tables, lists the treatment
kits left incomplete and the visits to follow up, and gives each pack one status, with its reasons:

- **Released:** all of its evidence is there, and good.
- **Waiting:** nothing is known against it, but some evidence is missing.
- **Due for reprocessing:** a failed machine test holds its load, the cycle didn't suit it, a strip
  failed, its wrapping is damaged or expired, or it has been used.

## The command

    stet build
    tmp/main examples/morning.json --at 2027-01-08T08:30:00+09:00

That prints [examples/morning.txt](examples/morning.txt), which includes:

    Due for reprocessing (2)
      P-102
        - the holding time was 200 s, but handpiece needs at least 210 s
      P-104
        - held by the failed helix test of machine B at 2027-01-08 08:00

With no file it reads standard input, and with no `--at` it uses the clock. It exits with 0 after a
report, whatever the statuses, 1 for a mistake in the records, 2 for a bad option or an unreadable
file, and 3 if the report couldn't be written. A mistake in an entry names it, as in
`"packs.P-101, line 79": appears twice`. If the whole entry is at fault, the line is that of the
comma or brace after it.

## The records

Start from [examples/morning.json](examples/morning.json). **Its limits are only illustrations.**
Replace them with those for your own machines and instruments. A field marked ? may be left out.

| Part | Each entry has |
|-|-|
| `tables.machines` | `tests`: each kind of test that it needs, and how many days a pass lasts. `incubation_days`?: how many days each kind takes to read |
| `tables.instruments` | `category` |
| `tables.categories` | `strips`: the kinds that it needs. `cycles`: those that suit it, each with `min_celsius`, `max_celsius`, `min_hold_seconds`, `min_kpa`?, `min_drying_seconds`?. `load_tests`?: the kinds of machine test that must pass in the pack's own load |
| `tables.wrappings` | `cycles` that suit it, `shelf_days` |
| `machine_tests`? | `machine`, `kind`, `at` (when it ran, not when it was read), `outcome` |
| `loads`? | `machine`, `cycle`, `started`, `finished` (when drying ended), `readings`?: `lowest_celsius`?, `highest_celsius`? and `lowest_kpa`? during the holding time, `hold_seconds`?, `drying_seconds`?. `strips`?, in the same form as a pack's |
| `packs`? | `contents`? (a count of each instrument), `load`?, `wrapping`?, `condition`?, `strips`? (each a `kind` and an `outcome`?), `kit`? |
| `kits`? | `needs`: a count of each instrument |
| `uses`? | `visit` (a name), `pack`, `load` (the one that the pack was from when it was used), `at` |

An outcome is `passed`, `failed` or `pending`. A condition is `intact`, `torn`, `wet`, `opened` or
`unchecked`. The last of each is the default, but a machine test has to give its outcome, even if
that's `pending`. While it is, the loads that its failure would hold are waiting, unless it's
incubating. Days are calendar days in Tokyo, counting the first, so a test that lasts 1 day lasts
until midnight.

Records that can't be true are refused:

- **The tests of one kind on one machine must be listed oldest first,** whatever their outcomes.
  Times are compared as moments, whatever their offsets. Tests at the same moment may come in either
  order, and other kinds and machines may be mixed in anywhere. A wrong date that leaves the order
  intact can't be noticed.
- **A pass and a failure of one kind in one load must have the same time,** or the pass would cut
  the failure's hold short. So give tests from one load, such as two vials, the same time. A test
  ran in a load if it's on that machine, from `started` to `finished`, inclusive. Unread tests
  aren't checked. **This needs the load on record.** Without it, the pass limits the hold as any
  other does.
- **Every load's holding and drying times must fit in it.** Neither may be negative, and together
  they may not be longer than the time from `started` to `finished`. One that's left out adds
  nothing, and is missing evidence.
- **Every limit that the tables give for a cycle must be above zero,** even if no pack uses it.
- **Incubation days must be a whole number from 1 to 30,** for a kind in that machine's `tests`.
- **A use must name a load that's on record,** from a machine in the tables. It can't be dated
  before that load finished or after the report. If its pack's id reads the same as one in `packs`,
  it has to be spelled the same.
- **A use can't contradict `packs`.** It does if `packs` has its pack in another load, which started
  no earlier than the use's own load and had finished by the time of the use.

A wrong reading that still fits, or a wrong limit that's above zero, can't be noticed either.

When a pending result is read, or a pack is reprocessed, replace its entry. Keep old machine tests,
since a hold is worked out from them, and the loads that tests failed in. Drop packs that have left
the shelf. The time taken grows with packs × (tests + kits): a year's 33,600 packs took 0.4 s, and
five years' took 6 s. With a kit for each pack, 2,000 took 0.04 s and 30,000 took 15 s. The year's
packs with 30,240 uses took 0.6 s.

## A load with missing readings

A pack waits for a reading that it needs, except in these cases, when it's due for reprocessing:

| Missing | On record | The reason that's given |
|-|-|-|
| The lowest temperature | The highest is below the minimum | `the highest temperature was 100 °C, but mirror needs at least 134 °C` |
| The highest temperature | The lowest is above the maximum | `the lowest temperature was 160 °C, but mirror allows at most 137 °C` |
| The holding or drying time | The whole load was shorter than its minimum | `the load lasted 60 s, but mirror needs a holding time of at least 180 s` |

Exactly at the limit, the pack still waits. Nothing more is inferred, so it also waits if the load
was long enough for each of the two times, but not for both.

## Ids that read the same

The records are refused if two machines, loads, packs or kits have ids that read the same, or if a
use spells a listed pack's id another way. Ids read the same if they differ only in these:

- Case, as in `p-101` and `P-101`.
- Spaces, except that digits with space between them stay apart. So `P- 101` reads as `P-101`, but
  `P-1 11`, `P-11 1` and `P-111` are three ids.
- Width, as in `Ｐ－１` and `P-1`, or `￥` and `¥`.
- The dash. U+2010 to U+2015, U+2043, U+2212, U+2500, U+FE58, U+FE63 and `ー` read as `-`, and `〜`
  reads as `～`.
- A separately typed accent, as in `カ゛` and `ガ`.
- Invisible characters, including U+2800 and U+FFFC. No name may start with one.

**Other near misses are different ids,** such as `P101`, `P-1O1`, or a letter from another alphabet.
A use of `P101` is taken for a pack that has left the shelf, and `P-101` can still be released.

## One strip for a whole load

Record the strip on the load, as [examples/load_strips.json](examples/load_strips.json) does:

    "A-42": { "machine": "A", …, "strips": [{ "kind": "type 4", "outcome": "failed" }] }

Every pack in that load takes its result, so a pack's own entry of that kind can be left out, or
left `pending`. The report, [examples/load_strips.txt](examples/load_strips.txt), has a load with
each outcome:

    Released (2)
      P-101
      P-102

    Waiting (1)
      P-105
        - no result yet for the load's type 4 strip

    Due for reprocessing (2)
      P-103
        - the type 4 strip failed
      P-104
        - the load's type 4 strip failed

**A pack's own `failed` strip still counts.** P-103 is due for reprocessing, though its load's strip
passed.

If a load lists a kind twice, both count. A failed or unread one counts even if the tables don't ask
for its kind. Kinds that the load doesn't list are judged from the pack's own strips. A load's strip
isn't a machine test, so it holds no other load and lists no visit.

## Spore tests, implants and uses

[examples/spores.json](examples/spores.json) has all three:

    "A": { "tests": { "spore": 10 }, "incubation_days": { "spore": 3 } }

    "implant": { "strips": ["type 5"], "load_tests": ["spore"], "cycles": … }

    "uses": [
      { "visit": "V-1", "pack": "P-102", "load": "A-41", "at": "2027-01-07T15:00:00+09:00" },
      { "visit": "V-2", "pack": "P-090", "load": "B-17", "at": "2027-01-07T18:30:00+09:00" }
    ]

Its report, [examples/spores.txt](examples/spores.txt), releases P-101 while Thursday's spore test
incubates. P-105 has an implant and waits, and P-102 has been used. It ends with two sections that
are left out when they're empty:

    Incubating machine tests (1)
      spore test of machine A at 2027-01-07 12:40
        - result due by the end of 2027-01-09

    Visits to follow up (1)
      V-2
        - pack P-090 from load B-17, used at 2027-01-07 18:30

A `pending` test is incubating until its `incubation_days` run out, and until then it makes no pack
wait. A failure holds loads as usual, however soon it's read. **A pass has to last through the next
test's incubation,** since an incubating test covers no load. So a weekly test that takes 3 days to
read needs a pass that lasts 10 days, and not 7.

A pack with any instrument whose category has `load_tests` waits for a pass of each of those kinds
on its machine, from its load's `started` to its `finished`, inclusive.

Uses may be in any order. A pack that was used at or after the start of its load in `packs` is due
for reprocessing. A visit is listed if a failed test holds a load that it used a pack from, whether
that was before the test or after it.

- **Loads must be kept with their uses,** or the records are refused. The packs needn't be.
- **Only failed machine tests are traced.** An unread test, a failed strip, a missed limit or a bad
  wrapping lists no visit.

## The library

In your own project, run `stet add FOLDER clinic/pack_release`, with this project's folder. Read a
`Records` from JSON, or build one from the types that pack_release.stet lists, and pass it to
`assess`. The library uses no files and no clock.

```stet
import clinic/pack_release { PackId }

fn ready_packs(source: Str, now: Moment) -> List<PackId> {
  assessment = pack_release.assess(pack_release.from_json(source), now)
  assessment.packs.filter((_, found) => found.status() == :released).keys()
}
```

The reasons are the cases in src/findings.stet, and `render` puts them into words. The assessment's
`incubating` has each incubating test with the day that it's due, and `follow_ups` has each visit to
follow up with its uses from held loads. Records can't be built with incubation days outside 1 to
30, so check a number from outside with `IncubationDays.of`.

## What's proved

These hold for every answer from `assess`. **They match ids exactly.** So a use that's entered for
`P101` doesn't count against `P-101`, which can still be released. Ids that read the same, such as
`P-1` and `ｐ－１`, are refused, but which ones do is only tested.

**Statuses**

- Every pack has exactly one status.
- No pack is judged if another pack, or a use, has a second spelling of its id.
- A pack is released if, and only if, all of this is so (`is_fit_for_use` in src/release.stet):
  - It has contents, all in the tables.
  - Its load has finished, in a cycle that met every limit of every instrument in the pack.
  - Each kind of strip that it needs is on it or on its load. All of the load's strips passed. So
    did all of its own, except that one may be unread if the load has that kind.
  - Its wrapping is intact, suited the cycle and hasn't expired.
  - Its machine had a current pass of each kind, and each of its instruments' `load_tests` passed in
    the load.
  - No failed test stands against the load, and no unread one unless it's incubating.
  - It hasn't been used since the load started.
- A pack is due for reprocessing if, and only if, any of this is so (`is_spoiled`):
  - Its load is held.
  - A strip of its own or of its load failed.
  - Its wrapping is damaged or expired.
  - Its cycle isn't listed for the wrapping or for one of its instruments, or a reading missed a
    limit.
  - A missing reading couldn't have met its limit, in one of the three ways above.
  - It has been used since its load started.
- Every other pack is waiting.
- Whatever its readings say, a released pack's load lasted long enough for the holding and drying
  that each of its instruments needs. Whatever the tables say, the load's holding time and lowest
  temperature are above zero.
- Whichever readings are missing, a pack is due for reprocessing if a temperature on record is
  outside the range of one of its instruments, or its load was shorter than the holding time or the
  drying time that one needs.
- Leaving out some of a load's readings never makes its cycle suit an instrument, and never makes it
  count against one.
- No pack becomes released by losing the record of a machine's pass, by having more kinds of
  instrument packed with its own, or by sitting on the shelf once its load has finished.
- A pack that's due for reprocessing stays so as time passes. Once its load has started, testing the
  machine again doesn't change that. But a pass that ran between the load and the failure, and is
  only read or entered later, does lift the hold.

**Strips**

- No pack is released while a strip of its load is failed or unread.
- A pack with a failed strip of its own is due for reprocessing, whatever its load's strips show.
- A load's strip counts for no pack from another load.

**Machine tests**

- A failed test makes a pack from that machine due for reprocessing, unless a pass of the same kind
  came between the failure and the pack's load.
- A pass never shortens the hold of a failure from the same recorded load. The records are refused,
  or the failure holds every pack that it would hold without that pass.
- A wrong date can't hide a failure that's listed in its true place among that machine's tests of
  its kind. The records are refused, or it still holds each load between the passes above and below
  it. One that's also listed in the wrong place can hold the wrong loads.
- Each failed test is listed once, with the last pass before it and the first pass after it, of the
  same kind on the same machine. Nothing else is listed as a hold, and every pack from a load that
  a listed hold covers is due for reprocessing.
- While a test is unread, no pack that its failure would hold is released, unless the test is
  incubating. None incubates for more than 30 days.
- Leaving results unread releases no pack that reading them wouldn't, unless one is a failure that's
  still incubating.
- Each pack has the same status with an incubating test as without it. Just those tests are listed
  as incubating, in the order of the records. The day that's given as due is only tested.
- A pack that needs a test in its own load, such as an implant, isn't released while that test is
  unread, even if it's incubating, unless another of that kind passed in the load.

**Uses and kits**

- A pack that has been used is released only from another load, which started after the use.
- A visit is listed if, and only if, one of its uses names a held load. It's listed with just those
  uses, in the order of the records. The order of the visits is only tested.
- Naming an older load in a use doesn't hide the visit, as long as `packs` has the pack in the held
  load, and that load had finished by the time of the use. The records are refused, or the visit is
  listed. Once the pack's entry is dropped or replaced, that mistake can't be noticed.
- A kit is listed as incomplete if, and only if, its released packs don't supply all that it needs.
  It's listed with exactly how many of each instrument it lacks, and which of its packs aren't
  released.

**Refusals**

`assess` refuses the records if, and only if, they have one of the mistakes under "Records that
can't be true", or one of these:

- A machine test is on an unknown machine, or in the future.
- A pack names an unlisted kit.
- Two machines, loads, packs or kits have ids that read the same.

That holds for records that are built without JSON too. Incubation days outside 1 to 30 never reach
`assess`, since such records can't be read or built. What a refusal says is only tested.

## What's only tested

The proofs begin at a `Records` and end at an `Assessment`, and they don't cover a pack's reasons.

- **Reading the JSON, and its defaults.** Each field of a released pack's evidence is left out in
  turn, and the pack has to wait or the records be refused. No field of the example's evidence, left
  out or null, releases another pack.
- **Ids that read the same,** such as `P-1` and `Ｐ－１`, on generated pairs of spellings, and on
  each of Unicode's capital letters, spaces and width forms.
- **The reasons and the printed report.** Each reason's wording has a test. Generated logbooks go in
  as JSON, and the printed statuses, reasons, kits, failed tests, incubating tests and visits are
  compared with a separate model's. They have up to three packs to a load, events at the same time,
  tests during a load, strips on loads, uses, and their own incubation days and load tests, but one
  set of limits and a fixed list of flaws.
- **The messages about the JSON.** Generated ids and names have to come back as they were typed, and
  the offset that's suggested for a time has to be Tokyo's.
- **The command,** with each of its exit codes, and the built program on a year's records.
- **Using the library from another project.**

The form of the records, such as a load finishing no earlier than it starts, is checked as they're
read. Nothing can check that the tables are clinically right, or that the records are true. So it
can't be noticed if a failed test, a use, a strip beyond those needed or an instrument in a pack was
never entered at all.
