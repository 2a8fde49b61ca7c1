// Refuses records that no pack should be judged from. Those whose form is wrong never get here,
// since the types in records.stet and tables.stet rule them out.
//
// Each refusal has a case in `BadRecord`, a spec function that says when it applies, and a function
// that's proved to fail just then. Add a new one to `has_bad_record` and `refuse_bad_records`, and
// word it in report.stet.
import ./cycles { Measure }
import ./records { KitId, Load, LoadId, MachineTest, PackId, Records, Use }
import ./spellings { Lookalikes }
import ./tables { CategoryName, CycleLimits, CycleName, Machine, MachineId, Tables, TestKind }

// A mistake that could put a hold on the wrong loads, pass a bad cycle, give one pack two statuses,
// release a used pack, or leave an incomplete kit or a visit out of the answer.
pub type BadRecord =
  | test_on_unknown_machine(MachineTest)
  | test_in_future(MachineTest)
  | tests_out_of_order(above: MachineTest, below: MachineTest)
  | readings_dont_fit(LoadId)
  | limit_of_zero_or_less(CategoryName, CycleName, Measure)
  | unknown_kit(PackId, KitId)
  | listed_twice(Lookalikes)
  | incubation_of_unlisted_kind(MachineId, TestKind)
  | bad_use(Use, UseMistake)
  | split_result(load: LoadId, failure: MachineTest, pass: MachineTest)

// Why a use can't be traced to its load, or might be missed by its pack.
pub type UseMistake =
  | unknown_load
  | unknown_machine(MachineId)
  | before_load_finished(Moment)
  | in_future
  | pack_misspelled(PackId)
  | pack_in_later_load(LoadId)

pub spec fn has_bad_record(clinic: Records, now: Moment) -> Bool {
  has_stray_test(clinic, now)
    or has_unknown_kit(clinic)
    or has_id_listed_twice(clinic)
    or has_tests_out_of_order(clinic.machine_tests)
    or has_readings_that_dont_fit(clinic.loads)
    or has_limit_of_zero_or_less(clinic.tables)
    or has_incubation_of_unlisted_kind(clinic.tables.machines)
    or has_bad_use(clinic, now)
    or has_split_result(clinic.loads, clinic.machine_tests)
}

// Only the first mistake is reported, so a change to this order changes what the staff are told.
pub fn refuse_bad_records(clinic: Records, now: Moment) fails BadRecord {
  claim fails == has_bad_record(clinic, now)

  refuse_stray_test(clinic, now)
  refuse_unknown_kit(clinic)
  refuse_id_listed_twice(clinic)
  refuse_tests_out_of_order(clinic.machine_tests)
  refuse_readings_that_dont_fit(clinic.loads)
  refuse_limit_of_zero_or_less(clinic.tables)
  refuse_incubation_of_unlisted_kind(clinic.tables.machines)
  refuse_bad_use(clinic, now)
  refuse_split_result(clinic.loads, clinic.machine_tests)
}

// Some test has a machine or a date that would put its hold on the wrong loads.
spec fn has_stray_test(clinic: Records, now: Moment) -> Bool {
  opaque
  clinic.machine_tests.any(run => run.at > now or not clinic.tables.machines.has(run.machine))
}

fn refuse_stray_test(clinic: Records, now: Moment) fails BadRecord {
  claim fails == has_stray_test(clinic, now)

  for run in clinic.machine_tests {
    if not clinic.tables.machines.has(run.machine) { fail :test_on_unknown_machine(run) }
    if run.at > now { fail :test_in_future(run) }
  }
}

spec fn has_unknown_kit(clinic: Records) -> Bool {
  opaque
  any _, pack in clinic.packs { pack.kit is some(kit) and not clinic.kits.has(kit) }
}

fn refuse_unknown_kit(clinic: Records) fails BadRecord {
  claim fails == has_unknown_kit(clinic)

  for id, pack in clinic.packs {
    if pack.kit is some(kit) and not clinic.kits.has(kit) { fail :unknown_kit(id, kit) }
  }
}

spec fn has_id_listed_twice(clinic: Records) -> Bool {
  opaque
  spellings.has_lookalikes(clinic.tables.machines.keys())
    or spellings.has_lookalikes(clinic.loads.keys())
    or spellings.has_lookalikes(clinic.packs.keys())
    or spellings.has_lookalikes(clinic.kits.keys())
}

fn refuse_id_listed_twice(clinic: Records) fails BadRecord {
  claim fails == has_id_listed_twice(clinic)

  lookalikes = spellings.find_lookalikes(clinic.tables.machines.keys())
    else spellings.find_lookalikes(clinic.loads.keys())
    else spellings.find_lookalikes(clinic.packs.keys())
    else spellings.find_lookalikes(clinic.kits.keys())
  if lookalikes is some(ids) { fail :listed_twice(ids) }
}

// Some test is listed above an older one of the same kind, on the same machine.
spec fn has_tests_out_of_order(tests: [MachineTest]) -> Bool {
  opaque
  any row, below in tests {
    any above in tests[..row] {
      above.machine == below.machine and above.kind == below.kind and above.at > below.at
    }
  }
}

fn refuse_tests_out_of_order(tests: [MachineTest]) fails BadRecord {
  claim fails == has_tests_out_of_order(tests)

  var latest = Map<(MachineId, TestKind), MachineTest>()
  for row, below in tests {
    invariant every done in tests[..row] {
      latest.get((done.machine, done.kind)) is some(last) and done.at <= last.at
    }

    invariant every key, last in latest {
      tests[..row].has(last) and key == (last.machine, last.kind)
    }

    series = (below.machine, below.kind)
    if latest.get(series) is some(above) and above.at > below.at {
      fail :tests_out_of_order(above, below)
    }

    latest[series] = below
  }
}

spec fn has_readings_that_dont_fit(loads: Map<LoadId, Load>) -> Bool {
  opaque
  any _, load in loads { not has_room_for_readings(load) }
}

// An Amount's unit is a hundredth, which is 10,000 microseconds.
pub spec fn has_room_for_readings(load: Load) -> Bool {
  holding = load.readings.hold_seconds?.units else 0
  drying = load.readings.drying_seconds?.units else 0
  holding >= 0
    and drying >= 0
    and load.started.micros() + (holding + drying) * 10_000 <= load.finished.micros()
}

fn refuse_readings_that_dont_fit(loads: Map<LoadId, Load>) fails BadRecord {
  claim fails == has_readings_that_dont_fit(loads)

  for id, load in loads {
    if not readings_fit(load) { fail :readings_dont_fit(id) }
  }
}

fn readings_fit(load: Load) -> Bool {
  claim result == has_room_for_readings(load)

  holding = load.readings.hold_seconds else 0
  drying = load.readings.drying_seconds else 0

  // This subtracts, since the sum of two mistyped readings could overflow.
  holding >= 0 and 0 <= drying <= load.seconds() - holding
}

spec fn has_limit_of_zero_or_less(accepted: Tables) -> Bool {
  opaque
  any _, category in accepted.categories {
    any _, limits in category.cycles { not are_above_zero(limits) }
  }
}

spec fn are_above_zero(limits: CycleLimits) -> Bool {
  limits.min_celsius > 0
    and limits.max_celsius > 0
    and limits.min_hold_seconds > 0
    and (if limits.min_kpa is some(kpa) { kpa > 0 })
    and (if limits.min_drying_seconds is some(seconds) { seconds > 0 })
}

fn refuse_limit_of_zero_or_less(accepted: Tables) fails BadRecord {
  claim fails == has_limit_of_zero_or_less(accepted)

  for name, category in accepted.categories {
    for cycle, limits in category.cycles {
      if first_of_zero_or_less(limits) is some(measure) {
        fail :limit_of_zero_or_less(name, cycle, measure)
      }
    }
  }
}

fn first_of_zero_or_less(limits: CycleLimits) -> Measure? {
  claim (result is none) == are_above_zero(limits)

  Measure.all.first_where(measure => measure.limit_in(limits) is some(limit) and limit <= 0)
}

// Some machine has incubation days for a kind that isn't among its tests.
spec fn has_incubation_of_unlisted_kind(machines: Map<MachineId, Machine>) -> Bool {
  opaque
  any _, machine in machines {
    any kind, _ in machine.incubation_days { not machine.tests.has(kind) }
  }
}

fn refuse_incubation_of_unlisted_kind(machines: Map<MachineId, Machine>) fails BadRecord {
  claim fails == has_incubation_of_unlisted_kind(machines)

  for id, machine in machines {
    for kind, _ in machine.incubation_days {
      if not machine.tests.has(kind) { fail :incubation_of_unlisted_kind(id, kind) }
    }
  }
}

spec fn has_bad_use(clinic: Records, now: Moment) -> Bool {
  opaque
  any use in clinic.uses {
    not is_traceable(use, clinic, now)
      or spellings.is_misspelled(use.pack, clinic.packs.keys())
      or is_contradicted(use, clinic)
  }
}

spec fn is_traceable(use: Use, clinic: Records, now: Moment) -> Bool {
  clinic.loads.get(use.load) is some(load)
    and clinic.tables.machines.has(load.machine)
    and load.finished <= use.at <= now
}

// `packs` has the pack in another load, which started no earlier than the use's own, and had
// finished by the time of the use.
spec fn is_contradicted(use: Use, clinic: Records) -> Bool {
  clinic.loads.get(use.load) is some(own)
    and clinic.packs.get(use.pack) is some(pack)
    and pack.load is some(other_id)
    and other_id != use.load
    and clinic.loads.get(other_id) is some(other)
    and own.started <= other.started
    and other.finished <= use.at
}

fn refuse_bad_use(clinic: Records, now: Moment) fails BadRecord {
  claim fails == has_bad_use(clinic, now)

  // Records with no uses needn't pay for the index.
  if clinic.uses.is_empty() { return }
  listed = spellings.index(clinic.packs.keys())
  for use in clinic.uses {
    load = clinic.loads.get(use.load) else fail :bad_use(use, :unknown_load)
    if not clinic.tables.machines.has(load.machine) {
      fail :bad_use(use, :unknown_machine(load.machine))
    }

    if use.at < load.finished { fail :bad_use(use, :before_load_finished(load.finished)) }
    if use.at > now { fail :bad_use(use, :in_future) }
    if listed.other_spelling(use.pack) is some(id) { fail :bad_use(use, :pack_misspelled(id)) }
    if find_later_load(use, load, clinic) is some(id) {
      fail :bad_use(use, :pack_in_later_load(id))
    }
  }
}

fn find_later_load(use: Use, own: Load, clinic: Records) -> LoadId? {
  pack = try clinic.packs.get(use.pack)
  id = try pack.load
  if id == use.load { return none }
  other = try clinic.loads.get(id)
  if other.started >= own.started and other.finished <= use.at { id } else { none }
}

// A failure and a pass of one kind ran in one load, at different times.
spec fn has_split_result(loads: Map<LoadId, Load>, tests: [MachineTest]) -> Bool {
  opaque
  any failure in tests {
    failure.outcome == :failed and any _, load in loads {
      failure.ran_in(load) and any pass in tests {
        pass.outcome == :passed
          and pass.kind == failure.kind
          and pass.ran_in(load)
          and pass.at != failure.at
      }
    }
  }
}

// This starts from the failures, since they're few.
fn refuse_split_result(loads: Map<LoadId, Load>, tests: [MachineTest]) fails BadRecord {
  claim fails == has_split_result(loads, tests)

  for failure in tests {
    if failure.outcome != :failed { continue }
    for id, load in loads {
      if not failure.ran_in(load) { continue }
      for pass in tests {
        if pass.ran_in(load)
            and pass.at != failure.at
            and pass.is_pass_of(load.machine, failure.kind) {
          fail :split_result(id, failure, pass)
        }
      }
    }
  }
}
