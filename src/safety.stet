// Harms that must never happen, stated without repeating the rules that prevent them.
import ./cycles { is_suited, is_unsuited }
import ./holds
import ./incubation { incubates }
import ./load_tests
import ./machines
import ./records { Load, LoadId, MachineTest, Pack, PackId, Readings, Records, Strip, Use }
import ./refusals { has_bad_record }
import ./release { is_fit_for_use, is_spoiled }
import ./spellings
import ./tables { CycleLimits, InstrumentName, Tables, TestKind }
import ./visits

// If the records of some passes are lost, or more failed or unread tests come to light, no pack is
// released that wasn't before.
pub proof fn worse_tests_release_nothing(
  id: PackId,
  pack: Pack,
  clinic: Records,
  worse: List<MachineTest>,
  now: Moment,
) {
  require every run in worse { run.outcome != :passed or clinic.machine_tests.has(run) }
  require every run in clinic.machine_tests { run.outcome == :passed or worse.has(run) }
  require not is_fit_for_use(id, pack, clinic, now)

  claim not is_fit_for_use(id, pack, Records { ..clinic, machine_tests: worse }, now)
}

// Leaving the results of some machine tests unread releases no pack that reading them wouldn't,
// whatever they'd have shown. The one exception is a failure that's still incubating.
pub proof fn unread_results_release_nothing(
  id: PackId,
  pack: Pack,
  clinic: Records,
  partly_read: List<MachineTest>,
  now: Moment,
) {
  require partly_read.size == clinic.machine_tests.size
  require every index, run in clinic.machine_tests {
    partly_read[index] == run
      or (partly_read[index] == MachineTest { ..run, outcome: :pending }
        and not (run.outcome == :failed
          and incubates(partly_read[index], clinic.tables.machines, now)))
  }

  require not is_fit_for_use(id, pack, clinic, now)

  claim not is_fit_for_use(id, pack, Records { ..clinic, machine_tests: partly_read }, now)
}

// An incubating test, wherever it's listed, releases no pack, stops none and clears no fault.
pub proof fn incubating_test_changes_nothing(
  id: PackId,
  pack: Pack,
  clinic: Records,
  with_it: List<MachineTest>,
  unread: MachineTest,
  now: Moment,
) {
  spec tested = Records { ..clinic, machine_tests: with_it }

  require incubates(unread, clinic.tables.machines, now)
  require every run in with_it { run == unread or clinic.machine_tests.has(run) }
  require every run in clinic.machine_tests { with_it.has(run) }

  claim is_fit_for_use(id, pack, tested, now) == is_fit_for_use(id, pack, clinic, now)
  claim is_spoiled(id, pack, tested, now) == is_spoiled(id, pack, clinic, now)

  spec without = clinic.machine_tests
  prove unread.outcome == :pending
  if pack.load is some(load_id) and clinic.loads.get(load_id) is some(load) {
    prove every run: MachineTest {
      holds.bears_on(run, load, with_it) == holds.bears_on(run, load, without)
    }

    prove holds.is_held(load, with_it) == holds.is_held(load, without)
    prove holds.awaits_result(load, with_it, clinic.tables.machines, now)
      == holds.awaits_result(load, without, clinic.tables.machines, now)
    prove machines.is_tested(load, clinic.tables.machines, with_it)
      == machines.is_tested(load, clinic.tables.machines, without)
    prove load_tests.has_load_tests(pack, load, clinic.tables, with_it)
      == load_tests.has_load_tests(pack, load, clinic.tables, without)
  }
}

// Whatever the tables say, a test that's still unread after 30 days keeps back each pack that its
// failure would hold.
pub proof fn no_test_incubates_forever(
  id: PackId,
  pack: Pack,
  load: Load,
  unread: MachineTest,
  clinic: Records,
  now: Moment,
) {
  require pack.load is some(load_id) and clinic.loads.get(load_id) == load
  require clinic.machine_tests.has(unread) and unread.outcome == :pending
  require holds.bears_on(unread, load, clinic.machine_tests)
  require now.seconds() - unread.at.seconds() >= 30 * 24 * 3600

  claim not is_fit_for_use(id, pack, clinic, now)
}

// Whatever else has passed, and however long its test may incubate, an implant isn't released while
// no test of that kind has been read since its load started.
pub proof fn implants_wait_for_results(
  id: PackId,
  pack: Pack,
  load: Load,
  implant: InstrumentName,
  kind: TestKind,
  clinic: Records,
  now: Moment,
) {
  require pack.load is some(load_id) and clinic.loads.get(load_id) == load
  require pack.contents.has(implant)
  require clinic.tables.category_of(implant) is some(category) and category.load_tests.has(kind)
  require every run in clinic.machine_tests {
    if run.machine == load.machine and run.kind == kind and run.at >= load.started {
      run.outcome == :pending
    }
  }

  claim not is_fit_for_use(id, pack, clinic, now)
}

// An instrument that wouldn't be released alone isn't released by packing it with others.
pub proof fn other_instruments_excuse_nothing(
  id: PackId,
  alone: Pack,
  mixed: Pack,
  clinic: Records,
  now: Moment,
) {
  require identical(mixed, Pack { ..alone, contents: mixed.contents })
  require not alone.contents.is_empty()
  require every instrument, _ in alone.contents { mixed.contents.has(instrument) }
  require not is_fit_for_use(id, alone, clinic, now)

  claim not is_fit_for_use(id, mixed, clinic, now)
}

// Once its load has finished, no pack is released just by sitting on the shelf.
pub proof fn time_releases_nothing(
  id: PackId,
  pack: Pack,
  clinic: Records,
  now: Moment,
  later: Moment,
) {
  require now <= later
  require if pack.load is some(load_id) and clinic.loads.get(load_id) is some(load) {
    load.finished <= now
  }

  require not is_fit_for_use(id, pack, clinic, now)

  claim not is_fit_for_use(id, pack, clinic, later)
}

// Nor does a pack that's due for reprocessing go back to waiting, however long it sits.
pub proof fn time_clears_no_fault(
  id: PackId,
  pack: Pack,
  clinic: Records,
  now: Moment,
  later: Moment,
) {
  require now <= later
  require is_spoiled(id, pack, clinic, now)

  claim is_spoiled(id, pack, clinic, later)
}

// Testing a machine again after it has failed doesn't rescue a pack from a load that had already
// started, whatever the result. `retest` comes after every test on record.
pub proof fn retest_clears_no_fault(
  id: PackId,
  pack: Pack,
  clinic: Records,
  retested: List<MachineTest>,
  retest: MachineTest,
  now: Moment,
) {
  require retested == clinic.machine_tests + [retest]
  require every run in clinic.machine_tests { run.at <= retest.at }
  require if pack.load is some(load_id) and clinic.loads.get(load_id) is some(load) {
    load.started <= retest.at
  }

  require is_spoiled(id, pack, clinic, now)

  claim is_spoiled(id, pack, Records { ..clinic, machine_tests: retested }, now)
}

// Whatever date a failure is given, the records are refused or it spoils each pack from a load that
// ran between the passes listed above it and those listed below it.
pub proof fn no_date_hides_a_failure(
  id: PackId,
  pack: Pack,
  load: Load,
  row: Int,
  clinic: Records,
  now: Moment,
) {
  spec tests = clinic.machine_tests

  require 0 <= row < tests.size and tests[row].outcome == :failed
  require pack.load is some(load_id) and clinic.loads.get(load_id) == load
  require load.machine == tests[row].machine
  require every index, run in tests {
    if run.is_pass_of(load.machine, tests[row].kind) {
      if index < row { run.at <= load.finished } else { load.started <= run.at }
    }
  }

  claim has_bad_record(clinic, now) or is_spoiled(id, pack, clinic, now)
}

// A pass never shortens the hold of a failure from the same recorded load. The records are refused,
// or the failure spoils each pack of that machine that no pass from outside that load shields.
pub proof fn no_pass_beside_a_failure_shortens_its_hold(
  id: PackId,
  pack: Pack,
  load: Load,
  failure: MachineTest,
  failed_id: LoadId,
  failed_load: Load,
  clinic: Records,
  now: Moment,
) {
  require clinic.machine_tests.has(failure) and failure.outcome == :failed
  require clinic.loads.get(failed_id) == failed_load and failed_load.machine == failure.machine
  require failed_load.started <= failure.at <= failed_load.finished
  require pack.load is some(load_id) and clinic.loads.get(load_id) == load
  require load.machine == failure.machine
  require every run in clinic.machine_tests {
    if run.is_pass_of(failure.machine, failure.kind)
        and (load.finished < run.at < failure.at or failure.at < run.at < load.started) {
      failed_load.started <= run.at <= failed_load.finished
    }
  }

  claim has_bad_record(clinic, now) or is_spoiled(id, pack, clinic, now)
}

// Whatever its readings say, a load releases nothing unless its start and finish leave time to hold
// and dry each instrument in the pack.
pub proof fn no_reading_hides_a_short_load(
  id: PackId,
  pack: Pack,
  load: Load,
  clinic: Records,
  now: Moment,
) {
  require pack.load is some(load_id) and clinic.loads.get(load_id) == load
  require not has_bad_record(clinic, now) and is_fit_for_use(id, pack, clinic, now)

  claim every instrument, _ in pack.contents {
    clinic.tables.limits_for(instrument, load.cycle) is some(limits)
      and (load.finished - load.started).ms()
        >= (limits.min_hold_seconds.units + (limits.min_drying_seconds?.units else 0)) * 10
  }
}

// Whichever readings are missing, a pack is reprocessed if any temperature on record is outside the
// range of one of its instruments, or the load ended too soon to hold it, or to dry it.
pub proof fn no_missing_reading_hides_a_bad_load(
  id: PackId,
  pack: Pack,
  load: Load,
  instrument: InstrumentName,
  limits: CycleLimits,
  clinic: Records,
  now: Moment,
) {
  spec length = load.finished.micros() - load.started.micros()

  require pack.load is some(load_id) and clinic.loads.get(load_id) == load
  require pack.contents.has(instrument)
    and clinic.tables.limits_for(instrument, load.cycle) == limits
  require not has_bad_record(clinic, now) and not is_spoiled(id, pack, clinic, now)

  claim every reading in [load.readings.lowest_celsius, load.readings.highest_celsius] {
    if reading is some(celsius) { limits.min_celsius <= celsius <= limits.max_celsius }
  }

  claim length >= limits.min_hold_seconds.units * 10_000
  claim if limits.min_drying_seconds is some(drying) { length >= drying.units * 10_000 }
}

// Leaving out some of a load's true readings doesn't make it suit an instrument. Nor does it count
// against one that the full readings wouldn't.
pub proof fn missing_readings_decide_nothing(
  instrument: InstrumentName,
  load: Load,
  kept: Readings,
  accepted: Tables,
) {
  spec full = load.readings
  spec partial = Load { ..load, readings: kept }

  require refusals.has_room_for_readings(load)
  require kept.lowest_celsius is none or kept.lowest_celsius == full.lowest_celsius
  require kept.highest_celsius is none or kept.highest_celsius == full.highest_celsius
  require kept.hold_seconds is none or kept.hold_seconds == full.hold_seconds
  require kept.lowest_kpa is none or kept.lowest_kpa == full.lowest_kpa
  require kept.drying_seconds is none or kept.drying_seconds == full.drying_seconds

  claim if is_suited(instrument, partial, accepted) { is_suited(instrument, load, accepted) }
  claim if is_unsuited(instrument, partial, accepted) { is_unsuited(instrument, load, accepted) }
}

// Whatever the tables say, a load releases nothing unless it was held for some time, above 0 °C.
pub proof fn no_limit_excuses_an_idle_load(
  id: PackId,
  pack: Pack,
  load: Load,
  clinic: Records,
  now: Moment,
) {
  require pack.load is some(load_id) and clinic.loads.get(load_id) == load
  require not has_bad_record(clinic, now) and is_fit_for_use(id, pack, clinic, now)

  claim load.readings.hold_seconds is some(held) and held > 0
  claim load.readings.lowest_celsius is some(low) and low > 0
}

// No pack is judged from records that have a second spelling of its id, in the packs or in a use.
pub proof fn no_pack_has_two_spellings(id: PackId, other: PackId, clinic: Records, now: Moment) {
  require clinic.packs.has(id) and spellings.is_misspelled(other, [id])
  require clinic.packs.has(other) or clinic.uses.any(use => use.pack == other)

  claim has_bad_record(clinic, now)
}

// A pack that has been used is released only from another load, which started after the use.
pub proof fn used_packs_need_a_new_load(use: Use, pack: Pack, clinic: Records, now: Moment) {
  require clinic.uses.has(use)
  require not has_bad_record(clinic, now) and is_fit_for_use(use.pack, pack, clinic, now)

  claim pack.load is some(load_id)
    and load_id != use.load
    and clinic.loads.get(load_id) is some(load)
    and use.at < load.started
    and load.finished <= now
}

// Whatever the pack's own strips show, and whatever the tables ask for, it isn't released while a
// strip of its load is failed or unread.
pub proof fn every_load_strip_must_pass(
  id: PackId,
  pack: Pack,
  strip: Strip,
  clinic: Records,
  now: Moment,
) {
  require pack.load is some(load_id)
    and clinic.loads.get(load_id) is some(load)
    and load.strips.has(strip)
  require strip.outcome != :passed

  claim not is_fit_for_use(id, pack, clinic, now)
  claim if strip.outcome == :failed { is_spoiled(id, pack, clinic, now) }
}

// Whatever its load's strips show, a pack with a failed strip of its own is reprocessed.
pub proof fn no_load_strip_hides_a_failure(id: PackId, pack: Pack, clinic: Records, now: Moment) {
  require pack.strips.any(strip => strip.outcome == :failed)

  claim is_spoiled(id, pack, clinic, now) and not is_fit_for_use(id, pack, clinic, now)
}

// Whatever is recorded of other loads, their strips included, a pack has the same status.
pub proof fn other_loads_change_nothing(
  id: PackId,
  pack: Pack,
  clinic: Records,
  loads: Map<LoadId, Load>,
  now: Moment,
) {
  spec changed = Records { ..clinic, loads }

  require if pack.load is some(own) { identical(loads.get(own), clinic.loads.get(own)) }

  claim is_fit_for_use(id, pack, changed, now) == is_fit_for_use(id, pack, clinic, now)
  claim is_spoiled(id, pack, changed, now) == is_spoiled(id, pack, clinic, now)
}

// If a pack was used after its held load had finished, naming an older load in the use doesn't hide
// the visit. The records are refused, or the visit is followed up.
pub proof fn no_older_load_hides_a_visit(
  use: Use,
  pack: Pack,
  held: Load,
  clinic: Records,
  now: Moment,
) {
  require clinic.uses.has(use) and identical(clinic.packs.get(use.pack), some(pack))
  require pack.load is some(load_id) and clinic.loads.get(load_id) == held
  require holds.is_held(held, clinic.machine_tests) and held.finished <= use.at
  require if clinic.loads.get(use.load) is some(named) { named.started <= held.started }

  claim has_bad_record(clinic, now) or visits.is_from_held_load(use, clinic)
}
