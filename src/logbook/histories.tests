// The logbooks that the tests draw, and how their lines are laid out in time.
import /src/records { Outcome }
import /src/samples { january }

pub type Sterilizer = a | b

pub table Kind | days: Int {
  helix        | 1
  spore        | 3
}

pub type PackFlaw =
  | no_contents
  | unlisted_instrument
  | no_wrapping
  | unchecked
  | no_strips
  | unread_strip
  | wet
  | failed_strip

pub type LoadFlaw =
  | no_pressure  // Only a handpiece needs this reading.
  | short_hold   // It's long enough for a mirror, but not for a handpiece.
  | wrong_cycle
  | no_times
  | cold_highest  // The lowest temperature isn't on record.
  | hot_lowest    // The highest temperature isn't on record.

pub type Treatment = exam | filling
pub type Tool = mirror | handpiece

// How many of each tool each treatment's kit needs.
type Need = Int where 0 <= it <= 5
pub type Needs = [[Need; 2]; 2]

// A pack of two mirrors, and perhaps a handpiece.
pub data Item { with_handpiece: Bool, flaw: PackFlaw?, kit: Treatment? }
type Items = List<Item> where it.size <= 3

// A strip that's recorded for a whole load. No instrument needs type 6.
pub type StripType = Int where 4 <= it <= 6
pub data Indicator { number: StripType, outcome: Outcome }
type Indicators = List<Indicator> where it.size <= 3

// A load ends so many steps after the one that it starts in, so tests may run during it. One that
// takes no time has no holding or drying time on record.
type Steps = Int where 0 <= it <= 3

pub data Batch {
  machine: Sterilizer,
  lasts: Steps,
  flaw: LoadFlaw?,
  items: Items,
  strips: Indicators?,
}

pub data Check { machine: Sterilizer, kind: Kind, outcome: Outcome }

pub type Event = next_day | all_tests_pass(Sterilizer) | one_test(Check) | load(Batch)

// A pack is opened for a visit. It may be any pack, even a later one or one that's never listed.
// `load` picks among the loads that have finished, and the records list the uses by `rank`.
type Few = Int where 0 <= it <= 3
type Several = Int where 0 <= it <= 11
pub data Opening { visit: Few, pack: Several, load: Several, rank: Few }

// A tied line has the same time as the one above it.
pub data Line { event: Event, is_tied: Bool, opening: Opening? }

// How long each kind of test takes to read on each machine, if its result isn't due at once.
type Wait = Int where 1 <= it <= 4

// A handpiece needs each of `load_tests` to pass in its own load. Some clinics record no uses,
// which leaves more packs to be released.
pub data Policy { waits: [[Wait?; 2]; 2], load_tests: Kinds, records_uses: Bool }
type Kinds = List<Kind> where it.size <= 3

// A line takes at most a minute, so that a day's lines never run past midnight.
pub type Logbook = List<Line> where it.size <= 500

// All that happens at one time.
pub data Step {
  at: Moment,
  is_new_day: Bool = false,
  checks: List<Check> = [],
  batches: List<Batch> = [],
  openings: List<Opening> = [],
}

// A load, with the steps that it starts and ends in.
pub data Run { batch: Batch, first_step: Int, last_step: Int }

// A use of a pack, from one of the runs.
pub data Usage { visit: Few, pack: Int, load: Int, step: Int, at: Moment, rank: Few }

// A logbook, laid out in time. A load's number is its place in `runs`, and the packs are numbered
// in the same order. `usages` are in the order of the records.
pub data History { policy: Policy, steps: List<Step>, runs: List<Run>, usages: List<Usage> }

// All that was drawn, even if it would have the records refused.
pub fn history_of(lines: Logbook, policy: Policy) -> History {
  steps = steps_of(lines)
  runs = runs_in(steps)
  usages: List<Usage> = if policy.records_uses { usages_in(steps, runs) } else { [] }
  History { policy, steps, runs, usages }
}

// The last step is empty, and is when the report is made.
fn steps_of(lines: Logbook) -> List<Step> {
  var steps = List<Step>(), step = Step { at: january("01 08:55") }
  for line in lines {
    if line.event is :next_day {
      steps.push(replace(edit step, Step { at: step.at + 24h, is_new_day: true }))
    } else if not line.is_tied {
      steps.push(replace(edit step, Step { at: step.at + 1m }))
    }

    match line.event {
      :next_day => {}
      :all_tests_pass(machine) => for kind in Kind.all {
        step.checks.push(Check { machine, kind, outcome: :passed })
      }
      :one_test(check) => step.checks.push(check)
      :load(batch) => step.batches.push(batch)
    }

    if line.opening is some(opening) { step.openings.push(opening) }
  }

  steps + [step, Step { at: step.at + 1m }]
}

fn runs_in(steps: [Step]) -> List<Run> {
  var runs = List<Run>()
  for index, step in steps {
    runs += step.batches.map(batch => Run {
      batch,
      first_step: index,
      last_step: index + batch.lasts,
    })
  }

  runs
}

// Nothing is used until some load has finished.
fn usages_in(steps: [Step], runs: [Run]) -> List<Usage> {
  loads = List.filled_by(runs.size, load => Int(load))
  var usages = List<Usage>()
  for index, step in steps {
    finished = loads.filter(load => runs[load].last_step <= index)
    if finished.is_empty() { continue }
    for opening in step.openings {
      load = finished[finished.size - 1 - opening.load % finished.size]
      usages.push(Usage {
        visit: opening.visit,
        pack: opening.pack,
        load,
        step: index,
        at: step.at,
        rank: opening.rank,
      })
    }
  }

  usages.sorted_by(usage => usage.rank)
}

pub fn History.report_time(self) -> Moment { @steps[@steps.size - 1].at }

// A load that outlasts the logbook ends a minute after the report.
pub fn History.time_of(self, step: Int) -> Moment {
  @steps.get(step)?.at else (@report_time() + 1m)
}
