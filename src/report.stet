// Words an assessment for the staff.
import ./cycles { Measure, Miss }
import ./findings { Fault, Findings, Gap, Status }
import ./holds { Hold }
import ./incubation { Incubation }
import ./kits { Shortfall }
import ./records { KitId, LoadId, MachineTest, PackId, Use, VisitId }
import ./refusals { BadRecord, UseMistake }
import ./release { Assessment }
import ./tables { Amount }
import ./tokyo

data Entry { title: Text, details: List<Text> }

pub fn render(assessment: Assessment) -> Text {
  var report = "Instrument packs at {tokyo.format(assessment.at)}, Tokyo time\n"
  for status in Status.all {
    packs = assessment.packs.filter((_, found) => found.status() == status)
    report += section(heading(status), packs.map(pack_entry))
  }

  report += section("Incomplete kits", assessment.incomplete_kits.map(kit_entry))
  report += section("Failed machine tests", assessment.holds.map(hold_entry))
  if not assessment.incubating.is_empty() {
    report += section("Incubating machine tests", assessment.incubating.map(incubation_entry))
  }

  if not assessment.follow_ups.is_empty() {
    report += section("Visits to follow up", assessment.follow_ups.map(visit_entry))
  }

  report
}

pub fn describe_bad_record(bad: BadRecord) -> Text {
  match bad {
    :test_on_unknown_machine(run) => "{describe_test(run)}: the machine isn't in the tables"
    :test_in_future(run) => "{describe_test(run)}: that's after the time of this report"
    :tests_out_of_order(above, below) => describe_disorder(above, below)
    :readings_dont_fit(load) => "load {load}: the holding and drying times can't be negative, or together longer than the load"
    :limit_of_zero_or_less(category, cycle, measure) =>
      "category {category}, cycle {cycle}: {limit_field(measure)} must be above zero"
    :unknown_kit(pack, kit) => "pack {pack}: kit {kit} isn't listed"
    :listed_twice(ids) => "\"{ids.first}\" is listed again as \"{ids.second}\""
    :incubation_of_unlisted_kind(machine, kind) =>
      "machine {machine}: {kind} has incubation days, but isn't in its tests"
    :bad_use(use, mistake) =>
      "pack {use.pack} on visit {use.visit}: {describe_use_mistake(use, mistake)}"
    :split_result(load, failure, pass) => describe_split_result(load, failure, pass)
  }
}

fn describe_use_mistake(use: Use, mistake: UseMistake) -> Text {
  dated = "it's dated {tokyo.format_exactly(use.at)}"
  match mistake {
    :unknown_load => "load {use.load} has no record"
    :unknown_machine(machine) =>
      "load {use.load} ran in machine {machine}, which isn't in the tables"
    :before_load_finished(finish) =>
      "{dated}, but load {use.load} didn't finish until {tokyo.format_exactly(finish)}"
    :in_future => "{dated}, which is after the time of this report"
    :pack_misspelled(listed) => "\"{use.pack}\" is spelled \"{listed}\" in the packs"
    :pack_in_later_load(other) => "it names load {use.load}, but the packs have it in load {other}, which started no earlier and had finished by then"
  }
}

// The two may be only seconds apart.
fn describe_disorder(above: MachineTest, below: MachineTest) -> Text {
  run = "{below.kind} test of machine {below.machine} at {tokyo.format_exactly(below.at)}"
  "{run}: it's listed after the one at {tokyo.format_exactly(above.at)}, but they must be oldest first"
}

fn describe_split_result(load: LoadId, failure: MachineTest, pass: MachineTest) -> Text {
  failed = "one {failure.kind} test failed at {tokyo.format_exactly(failure.at)}"
  passed = "another passed at {tokyo.format_exactly(pass.at)}"
  "load {load}: {failed}, and {passed}: give tests from one load the same time"
}

table heading(status: Status) -> Str {
  :released  => "Released"
  :waiting   => "Waiting"
  :reprocess => "Due for reprocessing"
}

fn section(title: Str, entries: [Entry]) -> Text {
  var text = "\n{title} ({entries.size})\n"
  for entry in entries {
    text.add("  {entry.title}\n")
    for detail in entry.details { text.add("    - {detail}\n") }
  }

  text
}

fn pack_entry(id: PackId, found: Findings) -> Entry {
  Entry {
    title: Text(id),
    details: found.faults.map(describe_fault) + found.gaps.map(describe_gap),
  }
}

fn kit_entry(id: KitId, shortfall: Shortfall) -> Entry {
  lacks = shortfall.lacks.map((instrument, count) => "lacks {count} × {instrument}")
  unreleased = shortfall.unreleased.map(pack => "pack {pack} isn't released")
  Entry { title: Text(id), details: lacks + unreleased }
}

fn hold_entry(hold: Hold) -> Entry {
  since = hold.last_pass.map(at => "the pass at {tokyo.format(at)}") else "the records began"
  until = hold.next_pass.map(at => "the pass at {tokyo.format(at)}") else "that test passes again"
  Entry {
    title: describe_test(hold.cause),
    details: ["holds every load since {since}, until {until}"],
  }
}

fn incubation_entry(listed: Incubation) -> Entry {
  Entry { title: describe_test(listed.run), details: ["result due by the end of {listed.due}"] }
}

fn visit_entry(visit: VisitId, uses: List<Use>) -> Entry {
  Entry {
    title: Text(visit),
    details: uses.map(
      use => "pack {use.pack} from load {use.load}, used at {tokyo.format(use.at)}"
    ),
  }
}

fn describe_fault(fault: Fault) -> Text {
  match fault {
    :held(hold) => "held by the failed {describe_test(hold.cause)}"
    :cycle_unsuited(cycle, instrument) => "cycle {cycle} isn't accepted for {instrument}"
    :limit_missed(miss) => describe_miss(miss, shown_by: miss.measure)
    :limit_out_of_reach(miss) => describe_out_of_reach(miss)
    :strip_failed(kind) => "the {kind} strip failed"
    :load_strip_failed(kind) => "the load's {kind} strip failed"
    :wrapping_damaged(condition) => "the wrapping is {condition.name}"
    :wrapping_unsuited(cycle, wrapping) => "cycle {cycle} isn't accepted for wrapping {wrapping}"
    :expired(sterilized, shelf_days) => "expired: sterilized at {tokyo.format(sterilized)}, and keeps for {shelf_days.with_noun("day", "days")}"
    :used(use) => "used on visit {use.visit} at {tokyo.format(use.at)}"
  }
}

fn describe_gap(gap: Gap) -> Text {
  match gap {
    :no_contents => "no contents are recorded"
    :no_load => "no load is recorded"
    :unknown_load(load) => "load {load} has no record"
    :load_unfinished(finish) => "the load doesn't finish until {tokyo.format(finish)}"
    :unknown_machine(machine) => "machine {machine} isn't in the tables"
    :no_current_test(kind) => "no passing {kind} test covers the load"
    :no_test_in_load(kind) => "no passing {kind} test ran in the load"
    :test_pending(run) => "no result yet for the {describe_test(run)}"
    :unknown_instrument(instrument) => "{instrument} or its category isn't in the tables"
    :no_reading(measure) => "the load has no reading of its {label(measure)}"
    :no_strip(kind) => "no {kind} strip is recorded"
    :strip_pending(kind) => "no result yet for the {kind} strip"
    :load_strip_pending(kind) => "no result yet for the load's {kind} strip"
    :no_wrapping => "no wrapping is recorded"
    :unknown_wrapping(wrapping) => "wrapping {wrapping} isn't in the tables"
    :wrapping_unchecked => "the wrapping hasn't been checked"
  }
}

fn describe_test(run: MachineTest) -> Text {
  "{run.kind} test of machine {run.machine} at {tokyo.format(run.at)}"
}

// `shown_by` is the reading on record that shows the miss.
fn describe_miss(miss: Miss, shown_by: Measure) -> Text {
  reading = with_unit(miss.reading, shown_by)
  limit = with_unit(miss.demand.limit, miss.measure)
  "the {label(shown_by)} was {reading}, but {miss.demand.instrument} {demands(miss.measure)} {limit}"
}

// Names what is on record, in place of the reading that's missing.
fn describe_out_of_reach(miss: Miss) -> Text {
  match miss.measure {
    :lowest_temperature => describe_miss(miss, shown_by: :highest_temperature)
    :highest_temperature => describe_miss(miss, shown_by: :lowest_temperature)
    :holding_time | :drying_time => describe_short_load(miss)
    // `assess` never finds this, since nothing else bounds the pressure, but a caller can build it.
    :pressure => describe_miss(miss, shown_by: :pressure)
  }
}

fn describe_short_load(miss: Miss) -> Text {
  needed = "a {label(miss.measure)} of at least {with_unit(miss.demand.limit, miss.measure)}"
  "the load lasted {with_unit(miss.reading, miss.measure)}, but {miss.demand.instrument} needs {needed}"
}

fn with_unit(amount: Amount, measure: Measure) -> Text {
  "{amount.text().without_trailing_zeros()} {unit(measure)}"
}

table label(measure: Measure) -> Str {
  :lowest_temperature  => "lowest temperature"
  :highest_temperature => "highest temperature"
  :holding_time        => "holding time"
  :pressure            => "lowest pressure"
  :drying_time         => "drying time"
}

table demands(measure: Measure) -> Str {
  :lowest_temperature or :holding_time or :pressure or :drying_time => "needs at least"
  :highest_temperature => "allows at most"
}

table unit(measure: Measure) -> Str {
  :lowest_temperature or :highest_temperature => "°C"
  :holding_time or :drying_time               => "s"
  :pressure                                   => "kPa"
}

table limit_field(measure: Measure) -> Str {
  :lowest_temperature  => "min_celsius"
  :highest_temperature => "max_celsius"
  :holding_time        => "min_hold_seconds"
  :pressure            => "min_kpa"
  :drying_time         => "min_drying_seconds"
}
