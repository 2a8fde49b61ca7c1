// Compares the printed report with what someone would conclude by reading the sterilizers' logbook
// from the top. The model compares no times, and the library gets JSON with the tests shuffled as
// far as they may be.
import json
import random
import time
import ./answers { bad_record_in, refusal_of, report_on }
import ./findings { Status }
import ./records {
  Kit, KitId, Load, LoadId, MachineTest, Outcome, Pack, PackId, Readings, Records, Strip, Use,
  VisitId,
}
import ./refusals { BadRecord }
import ./samples { clinic_tables, good_pack, good_readings, january }
import ./tables { CycleName, InstrumentName, Machine, MachineId, StripKind, Tables, TestKind }

type Sterilizer = a | b

table Kind | days: Int {
  helix    | 1
  spore    | 3
}

type PackFlaw =
  | no_contents
  | unlisted_instrument
  | no_wrapping
  | unchecked
  | no_strips
  | unread_strip
  | wet
  | failed_strip

type LoadFlaw =
  | no_pressure  // Only a handpiece needs this reading.
  | short_hold   // It's long enough for a mirror, but not for a handpiece.
  | wrong_cycle
  | no_times
  | cold_highest  // The lowest temperature isn't on record.
  | hot_lowest    // The highest temperature isn't on record.

type Treatment = exam | filling
type Tool = mirror | handpiece

// How many of each tool each treatment's kit needs.
type Need = Int where 0 <= it <= 5
type Needs = [[Need; 2]; 2]

// A pack of two mirrors, and perhaps a handpiece.
data Item { with_handpiece: Bool, flaw: PackFlaw?, kit: Treatment? }
type Items = List<Item> where it.size <= 3

// A strip that's recorded for a whole load. No instrument needs type 6.
type StripType = Int where 4 <= it <= 6
data Indicator { number: StripType, outcome: Outcome }
type Indicators = List<Indicator> where it.size <= 3

// A load ends so many steps after the one that it starts in, so tests may run during it. One that
// takes no time has no holding or drying time on record.
type Steps = Int where 0 <= it <= 3
data Batch { machine: Sterilizer, lasts: Steps, flaw: LoadFlaw?, items: Items, strips: Indicators? }
data Check { machine: Sterilizer, kind: Kind, outcome: Outcome }

type Event = next_day | all_tests_pass(Sterilizer) | one_test(Check) | load(Batch)

// A pack is opened for a visit. It may be any pack, even a later one or one that's never listed.
// `load` picks among the loads that have finished, and the records list the uses by `rank`.
type Few = Int where 0 <= it <= 3
type Several = Int where 0 <= it <= 11
data Opening { visit: Few, pack: Several, load: Several, rank: Few }

// A tied line has the same time as the one above it.
data Line { event: Event, is_tied: Bool, opening: Opening? }

// How long each kind of test takes to read on each machine, if its result isn't due at once.
type Wait = Int where 1 <= it <= 4

// A handpiece needs each of `load_tests` to pass in its own load. Some clinics record no uses,
// which leaves more packs to be released.
data Policy { waits: [[Wait?; 2]; 2], load_tests: Kinds, records_uses: Bool }
type Kinds = List<Kind> where it.size <= 3

// A line takes at most a minute, so that a day's lines never run past midnight.
type Logbook = List<Line> where it.size <= 500

// All that happens at one time.
data Step {
  at: Moment,
  is_new_day: Bool = false,
  checks: List<Check> = [],
  batches: List<Batch> = [],
  openings: List<Opening> = [],
}

// A load, with the steps that it starts and ends in.
data Run { batch: Batch, first_step: Int, last_step: Int }

// A use of a pack, from one of the runs.
data Usage { visit: Few, pack: Int, load: Int, step: Int, at: Moment, rank: Few }

// A logbook, laid out in time. A load's number is its place in `runs`, and the packs are numbered
// in the same order. `usages` are in the order of the records.
data History { policy: Policy, steps: List<Step>, runs: List<Run>, usages: List<Usage> }

// All that was drawn, even if it would have the records refused.
fn history_of(lines: Logbook, policy: Policy) -> History {
  steps = steps_of(lines)
  runs = runs_in(steps)
  usages: List<Usage> = if policy.records_uses { usages_in(steps, runs) } else { [] }
  History { policy, steps, runs, usages }
}

// The last step is empty, and is when the report is made.
fn steps_of(lines: Logbook) -> List<Step> {
  var steps = List<Step>(), step = Step { at: january("01 08:55") }
  for line in lines {
    if line.event is :next_day {
      steps.push(replace(edit step, Step { at: step.at + 24h, is_new_day: true }))
    } else if not line.is_tied {
      steps.push(replace(edit step, Step { at: step.at + 1m }))
    }

    match line.event {
      :next_day => {}
      :all_tests_pass(machine) => for kind in Kind.all {
        step.checks.push(Check { machine, kind, outcome: :passed })
      }
      :one_test(check) => step.checks.push(check)
      :load(batch) => step.batches.push(batch)
    }

    if line.opening is some(opening) { step.openings.push(opening) }
  }

  steps + [step, Step { at: step.at + 1m }]
}

fn runs_in(steps: [Step]) -> List<Run> {
  var runs = List<Run>()
  for index, step in steps {
    runs += step.batches.map(batch => Run {
      batch,
      first_step: index,
      last_step: index + batch.lasts,
    })
  }

  runs
}

// Nothing is used until some load has finished.
fn usages_in(steps: [Step], runs: [Run]) -> List<Usage> {
  loads = List.filled_by(runs.size, load => Int(load))
  var usages = List<Usage>()
  for index, step in steps {
    finished = loads.filter(load => runs[load].last_step <= index)
    if finished.is_empty() { continue }
    for opening in step.openings {
      load = finished[finished.size - 1 - opening.load % finished.size]
      usages.push(Usage {
        visit: opening.visit,
        pack: opening.pack,
        load,
        step: index,
        at: step.at,
        rank: opening.rank,
      })
    }
  }

  usages.sorted_by(usage => usage.rank)
}

fn History.report_time(self) -> Moment { @steps[@steps.size - 1].at }

// A load that outlasts the logbook ends a minute after the report.
fn History.time_of(self, step: Int) -> Moment { @steps.get(step)?.at else (@report_time() + 1m) }

// The model

// A pass that ran in the same load as a failure of its kind, but at another step.
data Clash { load: Int, pass: Check, pass_step: Int, failure_step: Int }

fn clashes_in(history: History) -> List<Clash> {
  var clashes = List<Clash>()
  for load, run in history.runs {
    during = history.steps[run.first_step..].first_items(run.batch.lasts + 1)
    for kind in Kind.all {
      pass = Check { machine: run.batch.machine, kind, outcome: :passed }
      failure = Check { ..pass, outcome: :failed }
      for passed, one in during {
        for failed, other in during {
          if passed != failed and one.checks.has(pass) and other.checks.has(failure) {
            clashes.push(Clash {
              load,
              pass,
              pass_step: run.first_step + passed,
              failure_step: run.first_step + failed,
            })
          }
        }
      }
    }
  }

  clashes
}

fn Clash.message(self, history: History) -> Text {
  failed = clock(history.time_of(@failure_step))
  passed = clock(history.time_of(@pass_step))
  "load L{@load}: one {@pass.kind.name} test failed at {failed}, and another passed at {passed}: give tests from one load the same time"
}

// The load that a used pack is listed in, if it's another that ran between the use's own and the
// use. That contradicts the use.
fn rival_load(usage: Usage, runs: [Run]) -> Int? {
  listed = try load_of_pack(usage.pack, runs)
  ran_between =
    runs[listed].first_step >= runs[usage.load].first_step and runs[listed].last_step <= usage.step
  if listed != usage.load and ran_between { listed } else { none }
}

fn load_of_pack(pack: Int, runs: [Run]) -> Int? {
  var packs_so_far = 0
  for load, run in runs {
    packs_so_far += run.batch.items.size
    if pack < packs_so_far { return load }
  }

  none
}

fn without_clashing_passes(take history: History) -> History {
  for clash in clashes_in(history) {
    history.steps[clash.pass_step].checks.retain(check => check != clash.pass)
  }

  history
}

fn without_contradicted_uses(history: History) -> History {
  History {
    ..history,
    usages: history.usages.filter(usage => rival_load(usage, history.runs) is none),
  }
}

fn clock(at: Moment) -> Text { time.format(at + 9h).first_bytes(16).replace("T", " ") }

fn Check.title(self, at: Moment) -> Text {
  "{@kind.name} test of machine {@machine.name} at {clock(at)}"
}

// What the reader knows so far about one kind of test on one machine. The lists start again at
// each pass.
data Standing {
  days_left: Int = 0,
  last_pass: Moment? = none,
  failures: List<Text> = [],
  unread: List<Text> = [],
  loads: List<Int> = [],
}

// What the reader knows so far about one load.
data Shelved {
  run: Run,
  started: Moment,
  age_in_days: Int = 0,
  failures: List<Text> = [],
  unread: List<Text> = [],
  untested: List<Kind> = [],
  passed_inside: List<Kind> = [],
}

// How far a failed test casts doubt, as far as the reader has got.
data Doubt { failure: Check, at: Moment, since: Moment?, until: Moment? = none }

// An unread test whose result isn't due yet.
data Culture { title: Text, due: Text, days_left: Int }

data Reader {
  history: History,
  standings: Map<(Sterilizer, Kind), Standing> = Map(),
  shelf: List<Shelved> = [],
  doubts: List<Doubt> = [],
  incubator: List<Culture> = [],
}

// A step's tests ran in the loads that start or end at that step. A failed or unread test counts
// both before and after a pass that it's tied with.
fn Reader.read_step(edit self, index: Int, step: Step) {
  if step.is_new_day {
    for _, edit standing in @standings { standing.days_left -= 1 }
    for edit load in @shelf { load.age_in_days += 1 }
    for edit culture in @incubator { culture.days_left -= 1 }
    @incubator.retain(culture => culture.days_left > 0)
  }

  for run in @history.runs.filter(run => run.first_step == index) {
    @start(Shelved { run, started: step.at })
  }

  doubts =
    step.checks.filter(check => check.outcome == :failed).map(check => @recall(check, step.at))
  for check in step.checks.filter(check => check.outcome == :pending) { @stop(check, step.at) }
  for check in step.checks.filter(check => check.outcome == :passed) {
    @pass(check, index, step.at)
  }

  @doubts += doubts
  for check in step.checks {
    title = check.title(step.at)
    if check.outcome == :failed { @standing(check.machine, check.kind).failures.push(title) }
    if check.outcome == :pending { @standing(check.machine, check.kind).unread.push(title) }
  }
}

fn Reader.standing(edit self, machine: Sterilizer, kind: Kind) -> edit Standing {
  @standings.get_or_insert((machine, kind), Standing {})
}

fn Reader.running(self, machine: Sterilizer, index: Int) -> List<Int> {
  List
    .filled_by(@shelf.size, load => Int(load))
    .filter(
      load => @shelf[load].run.batch.machine == machine and @shelf[load].run.last_step >= index
    )
}

fn Reader.start(edit self, take load: Shelved) {
  number = @shelf.size
  for kind in Kind.all {
    edit standing = @standing(load.run.batch.machine, kind)
    standing.loads.push(number)
    load.failures += standing.failures
    load.unread += standing.unread
    if standing.days_left <= 0 { load.untested.push(kind) }
  }

  @shelf.push(load)
}

fn Reader.recall(edit self, failure: Check, at: Moment) -> Doubt {
  standing = copy @standing(failure.machine, failure.kind)
  for load in standing.loads { @shelf[load].failures.push(failure.title(at)) }
  Doubt { failure, at, since: standing.last_pass }
}

fn Reader.stop(edit self, unread: Check, at: Moment) {
  standing = copy @standing(unread.machine, unread.kind)
  for load in standing.loads { @shelf[load].unread.push(unread.title(at)) }
  if @history.policy.waits[Int(unread.machine)][Int(unread.kind)] is some(days) {
    due = clock(at + 24h * (days - 1)).first_bytes(10)
    @incubator.push(Culture { title: unread.title(at), due, days_left: days })
  }
}

fn Reader.pass(edit self, check: Check, index: Int, at: Moment) {
  loads = @running(check.machine, index)
  for load in loads {
    @shelf[load].untested.retain(kind => kind != check.kind)
    @shelf[load].passed_inside.push(check.kind)
  }

  @standings[(check.machine, check.kind)] = Standing {
    days_left: check.kind.days,
    last_pass: at,
    loads,
  }

  for edit doubt in @doubts {
    if doubt.failure == (Check { ..check, outcome: :failed }) { doubt.until = doubt.until else at }
  }
}

fn Item.has_handpiece(self) -> Bool { @with_handpiece and @flaw != :no_contents }

fn Batch.strips_showing(self, outcome: Outcome) -> List<Text> {
  (@strips else []).filter(strip => strip.outcome == outcome).map(strip => "type {strip.number}")
}

fn Batch.lists(self, number: StripType) -> Bool {
  (@strips else []).any(strip => strip.number == number)
}

// A handpiece sets no limits in a cycle that isn't accepted for it.
fn Batch.hopeless_readings(self, item: Item) -> List<Text> {
  is_hollow = item.has_handpiece() and @flaw != :wrong_cycle
  (tool, celsius, seconds) = if is_hollow { ("handpiece", 134, 21) } else { ("mirror", 132, 18) }
  var faults = List<Text>()
  if @flaw == :cold_highest {
    faults.push("the highest temperature was 100 °C, but {tool} needs at least {celsius} °C")
  }

  if @flaw == :hot_lowest {
    faults.push("the lowest temperature was 160 °C, but mirror allows at most 136 °C")
  }

  if @lasts == 0 {
    faults.push("the load lasted 0 s, but {tool} needs a holding time of at least {seconds} s")
    if is_hollow {
      faults.push("the load lasted 0 s, but {tool} needs a drying time of at least 30 s")
    }
  }

  faults
}

fn Shelved.faults(self, item: Item) -> List<Text> {
  var faults = @failures.map(title => "held by the failed {title}")
  if item.flaw == :wet { faults.push("the wrapping is wet") }
  failed_strips = @run.batch.strips_showing(:failed)
  faults += failed_strips.map(kind => "the load's {kind} strip failed")
  if item.flaw == :failed_strip and not failed_strips.has("type 5") {
    faults.push("the type 5 strip failed")
  }

  if item.has_handpiece() {
    if @run.batch.flaw == :wrong_cycle { faults.push("cycle N134 isn't accepted for handpiece") }
    if @run.batch.flaw == :short_hold and @run.batch.lasts > 0 {
      faults.push("the holding time was 20 s, but handpiece needs at least 21 s")
    }
  }

  if item.flaw != :no_contents { faults += @run.batch.hopeless_readings(item) }

  // A pack whose wrapping isn't recorded has no shelf life to outlast.
  if item.flaw != :no_wrapping {
    if @run.batch.flaw == :wrong_cycle {
      faults.push("cycle N134 isn't accepted for wrapping pouch")
    }

    if @age_in_days >= 14 {
      faults.push("expired: sterilized at {clock(@started)}, and keeps for 14 days")
    }
  }

  faults
}

fn Shelved.gaps(self, item: Item, history: History) -> List<Text> {
  var gaps = @unread.map(title => "no result yet for the {title}")
  gaps += @untested.map(kind => "no passing {kind.name} test covers the load")
  gaps += @run.batch.strips_showing(:pending)
    .map(kind => "no result yet for the load's {kind} strip")
  for kind in Kind.all {
    if item.has_handpiece()
        and history.policy.load_tests.has(kind)
        and not @passed_inside.has(kind) {
      gaps.push("no passing {kind.name} test ran in the load")
    }
  }

  if @run.last_step >= history.steps.size {
    gaps.push("the load doesn't finish until {clock(history.time_of(@run.last_step))}")
  }

  if item.has_handpiece() and @run.batch.flaw == :no_pressure {
    gaps.push("the load has no reading of its lowest pressure")
  }

  if @run.batch.flaw == :no_times and @run.batch.lasts > 0 and item.flaw != :no_contents {
    gaps.push("the load has no reading of its holding time")
    if item.has_handpiece() and @run.batch.flaw != :wrong_cycle {
      gaps.push("the load has no reading of its drying time")
    }
  }

  match item.flaw else return gaps {
    :no_contents => gaps.push("no contents are recorded")
    :unlisted_instrument => gaps.push("laser or its category isn't in the tables")
    :no_wrapping => gaps.push("no wrapping is recorded")
    :unchecked => gaps.push("the wrapping hasn't been checked")
    :unread_strip => if not @run.batch.lists(4) { gaps.push("no result yet for the type 4 strip") }
    :no_strips => {
      if not @run.batch.lists(4) { gaps.push("no type 4 strip is recorded") }
      if item.has_handpiece() and not @run.batch.lists(5) {
        gaps.push("no type 5 strip is recorded")
      }
    }
    :wet | :failed_strip => {}
  }

  gaps
}

// An entry of the report. Its details are sorted, since their order follows the shuffled tests.
data Entry { title: Text, details: List<Text> }
data Verdict { item: Item, status: Status, entry: Entry }

// At the end, nothing waits for the tests that are still in the incubator.
fn read_logbook(history: History) -> Reader {
  var reader = Reader { history }
  for index, step in history.steps { reader.read_step(index, step) }
  for edit load in reader.shelf {
    load.unread.retain(title => not reader.incubator.any(culture => culture.title == title))
  }

  reader
}

// The packs are numbered in order.
fn Reader.verdicts(self) -> List<Verdict> {
  var verdicts = List<Verdict>()
  for load in @shelf {
    for item in load.run.batch.items {
      spent = @history.usages.filter(
        usage => usage.pack == verdicts.size and usage.step >= load.run.first_step
      )
      faults =
        load.faults(item) + spent.map(usage => "used on visit V{usage.visit} at {clock(usage.at)}")
      details = (faults + load.gaps(item, @history)).sorted()
      status: Status = if not faults.is_empty() {
        :reprocess
      } else if details.is_empty() {
        :released
      } else {
        :waiting
      }

      verdicts.push(Verdict { item, status, entry: Entry { title: "{verdicts.size}", details } })
    }
  }

  verdicts
}

fn Item.count(self, tool: Tool) -> Int {
  match tool {
    :mirror => if @flaw == :no_contents { 0 } else { 2 }
    :handpiece => if @has_handpiece() { 1 } else { 0 }
  }
}

fn incomplete_kit(kit: Treatment, needs: Needs, verdicts: [Verdict]) -> Entry? {
  own = verdicts.filter(verdict => verdict.item.kit == kit)
  released = own.filter(verdict => verdict.status == :released)
  var details = List<Text>()
  for tool in Tool.all {
    short = needs[Int(kit)][Int(tool)] - released.sum(verdict => verdict.item.count(tool))
    if short > 0 { details.push("lacks {short} × {tool.name}") }
  }

  if details.is_empty() { return none }
  for verdict in own {
    if verdict.status != :released { details.push("pack {verdict.entry.title} isn't released") }
  }

  Entry { title: kit.name, details: details.sorted() }
}

fn Doubt.entry(self) -> Entry {
  since = if @since is some(at) { "the pass at {clock(at)}" } else { "the records began" }
  until = if @until is some(at) { "the pass at {clock(at)}" } else { "that test passes again" }
  Entry { title: @failure.title(@at), details: ["holds every load since {since}, until {until}"] }
}

fn Culture.entry(self) -> Entry {
  Entry { title: @title, details: ["result due by the end of {@due}"] }
}

fn Reader.follow_ups(self) -> List<Entry> {
  var entries = List<Entry>()
  for usage in @history.usages {
    if @shelf[usage.load].failures.is_empty() { continue }
    title = "V{usage.visit}"
    row = entries.find_where(entry => entry.title == title) else entries.size
    if row == entries.size { entries.push(Entry { title, details: [] }) }
    entries[row].details.push(
      "pack {usage.pack} from load L{usage.load}, used at {clock(usage.at)}"
    )
    entries[row].details.sort()
  }

  entries
}

// The same logbook, as records

fn Item.record(self, load: LoadId) -> Pack {
  var pack = Pack { ..good_pack(), load, kit: @kit.map(kit => KitId(kit.name)) }
  if not @with_handpiece { pack.contents = Map.of_pairs([("mirror", 2)]) }
  match @flaw else return pack {
    :no_contents => pack.contents.clear()
    :unlisted_instrument => pack.contents["laser"] = 1
    :no_wrapping => pack.wrapping = none
    :unchecked => pack.condition = :unchecked
    :no_strips => pack.strips.clear()
    :unread_strip => pack.strips[0].outcome = :pending
    :wet => pack.condition = :wet
    :failed_strip => pack.strips[1].outcome = :failed
  }

  pack
}

fn Batch.record(self, started: Moment, finished: Moment) -> Load {
  var readings = Readings { ..good_readings, hold_seconds: 24, drying_seconds: 36 }
  if @flaw == :no_pressure { readings.lowest_kpa = none }
  if @flaw == :short_hold { readings.hold_seconds = 20 }
  if @flaw == :cold_highest {
    readings = Readings { ..readings, lowest_celsius: none, highest_celsius: 100 }
  }

  if @flaw == :hot_lowest {
    readings = Readings { ..readings, lowest_celsius: 160, highest_celsius: none }
  }

  if @lasts == 0 or @flaw == :no_times {
    readings = Readings { ..readings, hold_seconds: none, drying_seconds: none }
  }

  cycle: CycleName = if @flaw == :wrong_cycle { "N134" } else { "B134" }
  strips = (@strips else []).map(strip => Strip {
    kind: StripKind("type {strip.number}"),
    outcome: strip.outcome,
  })

  Load { machine: MachineId(@machine.name), cycle, started, finished, readings, strips }
}

// The usual tables, with times that a load of one minute can meet.
fn quick_tables() -> Tables {
  var accepted = clinic_tables()
  for _, edit limits in accepted.categories["solid"].cycles { limits.min_hold_seconds = 18 }
  for _, edit limits in accepted.categories["hollow"].cycles {
    limits.min_hold_seconds = 21
    limits.min_drying_seconds = 30
  }

  accepted
}

fn Check.record(self, at: Moment) -> MachineTest {
  MachineTest {
    machine: MachineId(@machine.name),
    kind: TestKind(@kind.name),
    at,
    outcome: @outcome,
  }
}

fn Usage.record(self) -> Use {
  Use { visit: VisitId("V{@visit}"), pack: PackId("{@pack}"), load: LoadId("L{@load}"), at: @at }
}

fn write_records(history: History, needs: Needs, seed: u64) -> Text {
  var clinic = Records { tables: Tables { ..quick_tables(), machines: Map() } }
  clinic.tables.categories["hollow"].load_tests =
    history.policy.load_tests.map(kind => TestKind(kind.name))
  for machine in Sterilizer.all {
    var entry = Machine { tests: Map.of_pairs([("helix", 1), ("spore", 3)]) }
    for kind in Kind.all {
      entry.incubation_days[TestKind(kind.name)] =
        history.policy.waits[Int(machine)][Int(kind)] else continue
    }

    clinic.tables.machines[MachineId(machine.name)] = entry
  }

  for treatment in Treatment.all {
    var kit = Kit { needs: Map() }
    for tool in Tool.all {
      count = needs[Int(treatment)][Int(tool)]
      if count > 0 { kit.needs[InstrumentName(tool.name)] = count }
    }

    clinic.kits[KitId(treatment.name)] = kit
  }

  for step in history.steps {
    for check in step.checks { clinic.machine_tests.push(check.record(step.at)) }
  }

  for number, run in history.runs {
    load = LoadId("L{number}")
    clinic.loads[load] =
      run.batch.record(history.time_of(run.first_step), history.time_of(run.last_step))
    for item in run.batch.items {
      id = PackId("{clinic.packs.size}")
      clinic.packs[id] = item.record(load)
    }
  }

  clinic.uses = history.usages.map(usage => usage.record())
  shuffle(edit clinic.machine_tests, seed)
  json.encode(clinic)
}

// Mixes the machines, the kinds and any ties, but leaves each kind on each machine oldest first.
fn shuffle(edit tests: List<MachineTest>, seed: u64) {
  var rng = random.new(seed)
  rng.shuffle(edit tests)
  var newest_first =
    tests.sorted_by(run => run.at).reversed().group_by(run => (run.machine, run.kind))
  for edit run in tests {
    run = newest_first[(run.machine, run.kind)].pop() else panic("there's one for each row")
  }
}

// The logbook without all that would have its records refused.
fn accepted_history_of(lines: Logbook, policy: Policy) -> History {
  without_contradicted_uses(without_clashing_passes(history_of(lines, policy)))
}

fn print_report(history: History, needs: Needs, seed: u64) -> Text {
  report_on(records.from_json(write_records(history, needs, seed)), history.report_time())
}

fn entries_under(heading: Str, printed: Str) -> List<Entry> {
  section = printed.split_text("\n\n").first_where(text => text.starts_with(heading))
    else panic("no such heading")
  lines = section.lines()
  var entries = List<Entry>()
  for line in lines[1..] {
    if line.strip_prefix("    - ") is some(detail) {
      entries[entries.size - 1].details.push(detail)
    } else {
      entries.push(Entry { title: line.trim_prefix("  "), details: [] })
    }
  }

  expect lines[0] == "{heading} ({entries.size})"
  for edit entry in entries { entry.details.sort() }
  entries
}

// The same, for a section that's left out when it's empty.
fn entries_if_any(heading: Str, printed: Str) -> List<Entry> {
  if not printed.contains(heading) { return [] }
  entries = entries_under(heading, printed)
  expect not entries.is_empty()
  entries
}

fn entries_with(status: Status, verdicts: [Verdict]) -> List<Entry> {
  verdicts.filter(verdict => verdict.status == status).map(verdict => verdict.entry)
}

test "the report lists each pack once, with the status and reasons that the logbook gives it" (
  lines: Logbook,
  policy: Policy,
  needs: Needs,
  seed: u64,
) {
  history = accepted_history_of(lines, policy)
  verdicts = read_logbook(history).verdicts()
  printed = print_report(history, needs, seed)
  expect entries_under("Released", printed) == entries_with(:released, verdicts)
  expect entries_under("Waiting", printed) == entries_with(:waiting, verdicts)
  expect entries_under("Due for reprocessing", printed) == entries_with(:reprocess, verdicts)
}

test "the report lists the kits that the logbook leaves incomplete" (
  lines: Logbook,
  policy: Policy,
  needs: Needs,
  seed: u64,
) {
  history = accepted_history_of(lines, policy)
  verdicts = read_logbook(history).verdicts()
  expect entries_under("Incomplete kits", print_report(history, needs, seed))
    == Treatment.all.filter_map(kit => incomplete_kit(kit, needs, verdicts))
}

test "the report lists each failed test, with the passes on either side of it" (
  lines: Logbook,
  policy: Policy,
  needs: Needs,
  seed: u64,
) {
  history = accepted_history_of(lines, policy)
  listed = entries_under("Failed machine tests", print_report(history, needs, seed))
  expected = read_logbook(history).doubts.map(doubt => doubt.entry())
  expect listed.sorted_by(entry => entry.title[..]) == expected.sorted_by(entry => entry.title[..])
}

test "the report lists the tests that are still in the incubator" (
  lines: Logbook,
  policy: Policy,
  needs: Needs,
  seed: u64,
) {
  history = accepted_history_of(lines, policy)
  listed = entries_if_any("Incubating machine tests", print_report(history, needs, seed))
  expected = read_logbook(history).incubator.map(culture => culture.entry())
  expect listed.sorted_by(entry => entry.title[..]) == expected.sorted_by(entry => entry.title[..])
}

test "the report lists the visits that used a pack from a recalled load" (
  lines: Logbook,
  policy: Policy,
  needs: Needs,
  seed: u64,
) {
  history = accepted_history_of(lines, policy)
  expect entries_if_any("Visits to follow up", print_report(history, needs, seed))
    == read_logbook(history).follow_ups()
}

test "a use is refused if the logbook has its pack in a load that ran in between" (
  lines: Logbook,
  policy: Policy,
  needs: Needs,
  seed: u64,
) {
  history = accepted_history_of(lines, policy)
  var clinic = records.from_json(write_records(history, needs, seed))
  for usage in history_of(lines, Policy { ..policy, records_uses: true }).usages {
    rival = rival_load(usage, history.runs) else continue
    clinic.uses.push(usage.record())
    expect bad_record_in(clinic, history.report_time())
      == BadRecord.bad_use(usage.record(), :pack_in_later_load(LoadId("L{rival}")))
    _ = clinic.uses.pop()
  }
}

test "the records are refused just if a pass clashes with a failure in one load" (
  lines: Logbook,
  policy: Policy,
  needs: Needs,
  seed: u64,
) {
  history = without_contradicted_uses(history_of(lines, policy))
  messages = clashes_in(history).map(clash => clash.message(history))
  clinic = records.from_json(write_records(history, needs, seed))
  match refusal_of(clinic, history.report_time()) {
    some(message) => expect messages.has(message)
    none => expect messages == []
  }
}
