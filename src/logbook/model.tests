// Models the rules, as someone who reads the logbook from the top. It compares no times, and has to
// share no code with the library, or one slip would change both.
import /src/findings { Status }
import /src/records { Outcome }
import ./entries { Entry, clock }
import ./histories {
  Batch, Check, History, Item, Kind, Needs, Run, Step, Sterilizer, StripType, Tool, Treatment,
}

fn Check.title(self, at: Moment) -> Text {
  "{@kind.name} test of machine {@machine.name} at {clock(at)}"
}

// What the reader knows so far about one kind of test on one machine. The lists start again at
// each pass.
data Standing {
  days_left: Int = 0,
  last_pass: Moment? = none,
  failures: List<Text> = [],
  unread: List<Text> = [],
  loads: List<Int> = [],
}

// What the reader knows so far about one load.
data Shelved {
  run: Run,
  started: Moment,
  age_in_days: Int = 0,
  failures: List<Text> = [],
  unread: List<Text> = [],
  untested: List<Kind> = [],
  passed_inside: List<Kind> = [],
}

// How far a failed test casts doubt, as far as the reader has got.
pub data Doubt { failure: Check, at: Moment, since: Moment?, until: Moment? = none }

// An unread test whose result isn't due yet.
pub data Culture { title: Text, due: Text, days_left: Int }

pub data Reader {
  history: History,
  standings: Map<(Sterilizer, Kind), Standing> = Map(),
  shelf: List<Shelved> = [],
  doubts: List<Doubt> = [],
  incubator: List<Culture> = [],
}

// A step's tests ran in the loads that start or end at that step. A failed or unread test counts
// both before and after a pass that it's tied with.
fn Reader.read_step(edit self, index: Int, step: Step) {
  if step.is_new_day {
    for _, edit standing in @standings { standing.days_left -= 1 }
    for edit load in @shelf { load.age_in_days += 1 }
    for edit culture in @incubator { culture.days_left -= 1 }
    @incubator.retain(culture => culture.days_left > 0)
  }

  for run in @history.runs.filter(run => run.first_step == index) {
    @start(Shelved { run, started: step.at })
  }

  doubts =
    step.checks.filter(check => check.outcome == :failed).map(check => @recall(check, step.at))
  for check in step.checks.filter(check => check.outcome == :pending) { @stop(check, step.at) }
  for check in step.checks.filter(check => check.outcome == :passed) {
    @pass(check, index, step.at)
  }

  @doubts += doubts
  for check in step.checks {
    title = check.title(step.at)
    if check.outcome == :failed { @standing(check.machine, check.kind).failures.push(title) }
    if check.outcome == :pending { @standing(check.machine, check.kind).unread.push(title) }
  }
}

fn Reader.standing(edit self, machine: Sterilizer, kind: Kind) -> edit Standing {
  @standings.get_or_insert((machine, kind), Standing {})
}

fn Reader.running(self, machine: Sterilizer, index: Int) -> List<Int> {
  List
    .filled_by(@shelf.size, load => Int(load))
    .filter(
      load => @shelf[load].run.batch.machine == machine and @shelf[load].run.last_step >= index
    )
}

fn Reader.start(edit self, take load: Shelved) {
  number = @shelf.size
  for kind in Kind.all {
    edit standing = @standing(load.run.batch.machine, kind)
    standing.loads.push(number)
    load.failures += standing.failures
    load.unread += standing.unread
    if standing.days_left <= 0 { load.untested.push(kind) }
  }

  @shelf.push(load)
}

fn Reader.recall(edit self, failure: Check, at: Moment) -> Doubt {
  standing = copy @standing(failure.machine, failure.kind)
  for load in standing.loads { @shelf[load].failures.push(failure.title(at)) }
  Doubt { failure, at, since: standing.last_pass }
}

fn Reader.stop(edit self, unread: Check, at: Moment) {
  standing = copy @standing(unread.machine, unread.kind)
  for load in standing.loads { @shelf[load].unread.push(unread.title(at)) }
  if @history.policy.waits[Int(unread.machine)][Int(unread.kind)] is some(days) {
    due = clock(at + 24h * (days - 1)).first_bytes(10)
    @incubator.push(Culture { title: unread.title(at), due, days_left: days })
  }
}

fn Reader.pass(edit self, check: Check, index: Int, at: Moment) {
  loads = @running(check.machine, index)
  for load in loads {
    @shelf[load].untested.retain(kind => kind != check.kind)
    @shelf[load].passed_inside.push(check.kind)
  }

  @standings[(check.machine, check.kind)] = Standing {
    days_left: check.kind.days,
    last_pass: at,
    loads,
  }

  for edit doubt in @doubts {
    if doubt.failure == (Check { ..check, outcome: :failed }) { doubt.until = doubt.until else at }
  }
}

fn Item.has_handpiece(self) -> Bool { @with_handpiece and @flaw != :no_contents }

fn Batch.strips_showing(self, outcome: Outcome) -> List<Text> {
  (@strips else []).filter(strip => strip.outcome == outcome).map(strip => "type {strip.number}")
}

fn Batch.lists(self, number: StripType) -> Bool {
  (@strips else []).any(strip => strip.number == number)
}

// A handpiece sets no limits in a cycle that isn't accepted for it.
fn Batch.hopeless_readings(self, item: Item) -> List<Text> {
  is_hollow = item.has_handpiece() and @flaw != :wrong_cycle
  (tool, celsius, seconds) = if is_hollow { ("handpiece", 134, 21) } else { ("mirror", 132, 18) }
  var faults = List<Text>()
  if @flaw == :cold_highest {
    faults.push("the highest temperature was 100 °C, but {tool} needs at least {celsius} °C")
  }

  if @flaw == :hot_lowest {
    faults.push("the lowest temperature was 160 °C, but mirror allows at most 136 °C")
  }

  if @lasts == 0 {
    faults.push("the load lasted 0 s, but {tool} needs a holding time of at least {seconds} s")
    if is_hollow {
      faults.push("the load lasted 0 s, but {tool} needs a drying time of at least 30 s")
    }
  }

  faults
}

fn Shelved.faults(self, item: Item) -> List<Text> {
  var faults = @failures.map(title => "held by the failed {title}")
  if item.flaw == :wet { faults.push("the wrapping is wet") }
  failed_strips = @run.batch.strips_showing(:failed)
  faults += failed_strips.map(kind => "the load's {kind} strip failed")
  if item.flaw == :failed_strip and not failed_strips.has("type 5") {
    faults.push("the type 5 strip failed")
  }

  if item.has_handpiece() {
    if @run.batch.flaw == :wrong_cycle { faults.push("cycle N134 isn't accepted for handpiece") }
    if @run.batch.flaw == :short_hold and @run.batch.lasts > 0 {
      faults.push("the holding time was 20 s, but handpiece needs at least 21 s")
    }
  }

  if item.flaw != :no_contents { faults += @run.batch.hopeless_readings(item) }

  // A pack whose wrapping isn't recorded has no shelf life to outlast.
  if item.flaw != :no_wrapping {
    if @run.batch.flaw == :wrong_cycle {
      faults.push("cycle N134 isn't accepted for wrapping pouch")
    }

    if @age_in_days >= 14 {
      faults.push("expired: sterilized at {clock(@started)}, and keeps for 14 days")
    }
  }

  faults
}

fn Shelved.gaps(self, item: Item, history: History) -> List<Text> {
  var gaps = @unread.map(title => "no result yet for the {title}")
  gaps += @untested.map(kind => "no passing {kind.name} test covers the load")
  gaps += @run.batch.strips_showing(:pending)
    .map(kind => "no result yet for the load's {kind} strip")
  for kind in Kind.all {
    if item.has_handpiece()
        and history.policy.load_tests.has(kind)
        and not @passed_inside.has(kind) {
      gaps.push("no passing {kind.name} test ran in the load")
    }
  }

  if @run.last_step >= history.steps.size {
    gaps.push("the load doesn't finish until {clock(history.time_of(@run.last_step))}")
  }

  if item.has_handpiece() and @run.batch.flaw == :no_pressure {
    gaps.push("the load has no reading of its lowest pressure")
  }

  if @run.batch.flaw == :no_times and @run.batch.lasts > 0 and item.flaw != :no_contents {
    gaps.push("the load has no reading of its holding time")
    if item.has_handpiece() and @run.batch.flaw != :wrong_cycle {
      gaps.push("the load has no reading of its drying time")
    }
  }

  match item.flaw else return gaps {
    :no_contents => gaps.push("no contents are recorded")
    :unlisted_instrument => gaps.push("laser or its category isn't in the tables")
    :no_wrapping => gaps.push("no wrapping is recorded")
    :unchecked => gaps.push("the wrapping hasn't been checked")
    :unread_strip => if not @run.batch.lists(4) { gaps.push("no result yet for the type 4 strip") }
    :no_strips => {
      if not @run.batch.lists(4) { gaps.push("no type 4 strip is recorded") }
      if item.has_handpiece() and not @run.batch.lists(5) {
        gaps.push("no type 5 strip is recorded")
      }
    }
    :wet | :failed_strip => {}
  }

  gaps
}

pub data Verdict { item: Item, status: Status, entry: Entry }

// At the end, nothing waits for the tests that are still in the incubator.
pub fn read_logbook(history: History) -> Reader {
  var reader = Reader { history }
  for index, step in history.steps { reader.read_step(index, step) }
  for edit load in reader.shelf {
    load.unread.retain(title => not reader.incubator.any(culture => culture.title == title))
  }

  reader
}

// The packs are numbered in order.
pub fn Reader.verdicts(self) -> List<Verdict> {
  var verdicts = List<Verdict>()
  for load in @shelf {
    for item in load.run.batch.items {
      spent = @history.usages.filter(
        usage => usage.pack == verdicts.size and usage.step >= load.run.first_step
      )
      faults =
        load.faults(item) + spent.map(usage => "used on visit V{usage.visit} at {clock(usage.at)}")
      details = (faults + load.gaps(item, @history)).sorted()
      status: Status = if not faults.is_empty() {
        :reprocess
      } else if details.is_empty() {
        :released
      } else {
        :waiting
      }

      verdicts.push(Verdict { item, status, entry: Entry { title: "{verdicts.size}", details } })
    }
  }

  verdicts
}

fn Item.count(self, tool: Tool) -> Int {
  match tool {
    :mirror => if @flaw == :no_contents { 0 } else { 2 }
    :handpiece => if @has_handpiece() { 1 } else { 0 }
  }
}

pub fn incomplete_kit(kit: Treatment, needs: Needs, verdicts: [Verdict]) -> Entry? {
  own = verdicts.filter(verdict => verdict.item.kit == kit)
  released = own.filter(verdict => verdict.status == :released)
  var details = List<Text>()
  for tool in Tool.all {
    short = needs[Int(kit)][Int(tool)] - released.sum(verdict => verdict.item.count(tool))
    if short > 0 { details.push("lacks {short} × {tool.name}") }
  }

  if details.is_empty() { return none }
  for verdict in own {
    if verdict.status != :released { details.push("pack {verdict.entry.title} isn't released") }
  }

  Entry { title: kit.name, details: details.sorted() }
}

pub fn Doubt.entry(self) -> Entry {
  since = if @since is some(at) { "the pass at {clock(at)}" } else { "the records began" }
  until = if @until is some(at) { "the pass at {clock(at)}" } else { "that test passes again" }
  Entry { title: @failure.title(@at), details: ["holds every load since {since}, until {until}"] }
}

pub fn Culture.entry(self) -> Entry {
  Entry { title: @title, details: ["result due by the end of {@due}"] }
}

pub fn Reader.follow_ups(self) -> List<Entry> {
  var entries = List<Entry>()
  for usage in @history.usages {
    if @shelf[usage.load].failures.is_empty() { continue }
    title = "V{usage.visit}"
    row = entries.find_where(entry => entry.title == title) else entries.size
    if row == entries.size { entries.push(Entry { title, details: [] }) }
    entries[row].details.push(
      "pack {usage.pack} from load L{usage.load}, used at {clock(usage.at)}"
    )
    entries[row].details.sort()
  }

  entries
}
