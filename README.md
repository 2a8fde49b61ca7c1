# Instrument Pack Release

A Stet library, with a small command, that decides which sterilized dental instrument packs may be
used. It checks a clinic's records against that clinic's own acceptance tables, lists the treatment
kits left incomplete, and gives each pack one status, with its reasons:

- **Released:** all of its evidence is there, and good.
- **Waiting:** nothing is known against it, but some evidence is missing.
- **Due for reprocessing:** a failed machine test holds its load, the cycle didn't suit it, a strip
  failed, or its wrapping is damaged or expired.

## The command

    stet build
    tmp/main examples/morning.json --at 2027-01-08T08:30:00+09:00

That prints [examples/morning.txt](examples/morning.txt), which includes:

    Due for reprocessing (2)
      P-102
        - the holding time was 200 s, but handpiece needs at least 210 s
      P-104
        - held by the failed helix test of machine B at 2027-01-08 08:00

With no file it reads standard input, and with no `--at` it uses the clock. It exits with 0 after a
report, whatever the statuses, 1 for a mistake in the records, 2 for a bad option or an unreadable
file, and 3 if the report couldn't be written.

## The records

Start from [examples/morning.json](examples/morning.json). **Its limits are only illustrations.**
Replace them with those for your own machines and instruments. A field marked ? may be left out.

| Part | Each entry has |
|-|-|
| `tables.machines` | `tests`: each kind of test that it needs, and how many days a pass lasts |
| `tables.instruments` | `category` |
| `tables.categories` | `strips`: the kinds that it needs. `cycles`: those that suit it, each with `min_celsius`, `max_celsius`, `min_hold_seconds`, `min_kpa`?, `min_drying_seconds`? |
| `tables.wrappings` | `cycles` that suit it, `shelf_days` |
| `machine_tests`? | `machine`, `kind`, `at` (when it ran, not when it was read), `outcome` |
| `loads`? | `machine`, `cycle`, `started`, `finished` (when drying ended), `readings`?: `lowest_celsius`?, `highest_celsius`? and `lowest_kpa`? during the holding time, `hold_seconds`?, `drying_seconds`? |
| `packs`? | `contents`? (a count of each instrument), `load`?, `wrapping`?, `condition`?, `strips`? (each a `kind` and an `outcome`?), `kit`? |
| `kits`? | `needs`: a count of each instrument |

An outcome is `passed`, `failed` or `pending`. A condition is `intact`, `torn`, `wet`, `opened` or
`unchecked`. The last of each is the default, but a machine test has to give its outcome, even if
that's `pending`. While it is, the loads that its failure would hold are waiting. Days are calendar
days in Tokyo, counting the first, so a test that lasts 1 day lasts until midnight.

Records that can't be true are refused:

- **The tests of one kind on one machine must be listed oldest first,** whatever their outcomes.
  Times are compared as moments, whatever their offsets. Tests at the same moment may come in either
  order, and other kinds and machines may be mixed in anywhere. A wrong date that leaves the order
  intact can't be noticed.
- **Every load's holding and drying times must fit in it.** Neither may be negative, and together
  they may not be longer than the time from `started` to `finished`. One that's left out adds
  nothing, and is missing evidence.
- **Every limit that the tables give for a cycle must be above zero,** even if no pack uses it.

A wrong reading that still fits, or a wrong limit that's above zero, can't be noticed either.

When a pending result is read, or a pack is reprocessed, replace its entry. Keep old machine tests,
since a hold is worked out from them, but drop packs that have left the shelf. The time taken grows
with packs × (tests + kits): a year's 33,600 packs took 0.4 s, and five years' took 6 s. With a kit
for each pack, 2,000 took 0.04 s and 30,000 took 15 s.

## The library

In your own project, run `stet add FOLDER clinic/pack_release`, with this project's folder. Read a
`Records` from JSON, or build one from the types that pack_release.stet lists, and pass it to
`assess`. The library uses no files and no clock.

```stet
import clinic/pack_release { PackId }

fn ready_packs(source: Str, now: Moment) -> List<PackId> {
  assessment = pack_release.assess(pack_release.from_json(source), now)
  assessment.packs.filter((_, found) => found.status() == :released).keys()
}
```

The reasons are the cases in src/findings.stet, and `render` puts them into words.

## What's proved

These hold for every answer from `assess`:

- Every pack has exactly one status.
- A pack is released if, and only if, its whole chain of evidence is there and good
  (`is_fit_for_use` in src/release.stet). It has contents, all in the tables. Its load has finished,
  in a cycle that met every limit of every instrument in the pack. Its strips are all there and
  passed. Its wrapping is intact, suited the cycle and hasn't expired. Its machine had a current
  pass of each kind, and no failed or unread test stands against the load.
- Whatever its readings say, a released pack's load has time between `started` and `finished` for
  the holding and drying that each of its instruments needs. Whatever the tables say, it has a
  holding time and a lowest temperature that are above zero.
- A pack is due for reprocessing if, and only if, something on record counts against it
  (`is_spoiled`). Its load is held, a strip failed, its wrapping is damaged or expired, its cycle
  isn't listed for the wrapping or for one of its instruments, or a reading missed a limit. Every
  other pack that isn't released is waiting.
- A failed machine test makes a pack from that machine due for reprocessing, unless a pass of the
  same kind came between the failure and the pack's load. Whatever date it's given, that includes
  each load that ran between the passes listed above it and those listed below it.
- A machine test with no result yet keeps the same packs from being released. So leaving results
  unread releases no pack that reading them wouldn't, whatever they'd have shown.
- Each failed test is listed once, with the last pass before it and the first pass after it, of the
  same kind on the same machine. Nothing else is listed as a hold, and every pack from a load that
  a listed hold covers is due for reprocessing.
- No pack becomes released by losing the record of a machine's pass, by having more kinds of
  instrument packed with its own, or by sitting on the shelf once its load has finished.
- A pack that's due for reprocessing stays so as time passes, and if its machine is tested again
  after its load started and after the tests on record.
- A kit is listed as incomplete if, and only if, its released packs don't supply all that it needs.
  It's listed with exactly how many of each instrument it lacks, and which of its packs aren't
  released.

`assess` refuses the records if, and only if, a machine test is on an unknown machine or in the
future, tests are out of order, a load's readings don't fit in it, a limit is zero or less, a pack
names an unlisted kit, or two machines, loads, packs or kits have ids that read the same. That holds
for records that are built without JSON too. Which spellings read the same is only tested, and so is
what a refusal says.

## What's only tested

The proofs begin at a `Records` and end at an `Assessment`, and they don't cover a pack's reasons.

- **Reading the JSON, and its defaults.** Each field of a released pack's evidence is left out in
  turn, and the pack has to wait or the records be refused. No field of the example's evidence, left
  out or null, releases another pack.
- **Ids that read the same,** such as `P-1` and `Ｐ－１`, on generated pairs of spellings.
- **The reasons and the printed report.** Each reason's wording has a test. Generated logbooks go in
  as JSON, and the printed statuses, reasons, kits and failed tests are compared with a separate
  model's. They have up to three packs to a load, events at the same time and tests during a load,
  but one set of tables and a fixed list of flaws.
- **The command,** with each of its exit codes, and the built program on a year's records.
- **Using the library from another project.**

The form of the records, such as a load finishing no earlier than it starts, is checked as they're
read. Nothing can check that the tables are clinically right, or that the records are true. So it
can't be noticed if a failed test, a strip beyond those needed or an instrument in a pack was never
entered at all.
