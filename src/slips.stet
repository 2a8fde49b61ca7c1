// Finds slips of the pen that leave records which can't be true.
import ./cycles { Measure }
import ./records { Load, LoadId, MachineTest }
import ./tables { Amount, CategoryName, CycleLimits, CycleName, MachineId, Tables, TestKind }

// Some test is listed above an older one of the same kind, on the same machine.
pub spec fn has_tests_out_of_order(tests: [MachineTest]) -> Bool {
  opaque
  any row, below in tests {
    any above in tests[..row] {
      above.machine == below.machine and above.kind == below.kind and above.at > below.at
    }
  }
}

// Returns a test, and an older one of the same kind and machine that's listed below it.
pub fn find_tests_out_of_order(tests: [MachineTest]) -> (MachineTest, MachineTest)? {
  claim (result is not none) == has_tests_out_of_order(tests)

  var latest = Map<(MachineId, TestKind), MachineTest>()
  for row, below in tests {
    invariant every done in tests[..row] {
      latest.get((done.machine, done.kind)) is some(last) and done.at <= last.at
    }

    invariant every key, last in latest {
      tests[..row].has(last) and key == (last.machine, last.kind)
    }

    series = (below.machine, below.kind)
    if latest.get(series) is some(above) and above.at > below.at { return (above, below) }
    latest[series] = below
  }

  none
}

// A failure and a pass of one kind ran in one load, at different times.
pub spec fn has_split_result(loads: Map<LoadId, Load>, tests: [MachineTest]) -> Bool {
  opaque
  any failure in tests {
    failure.outcome == :failed and any _, load in loads {
      failure.ran_in(load) and any pass in tests {
        pass.outcome == :passed
          and pass.kind == failure.kind
          and pass.ran_in(load)
          and pass.at != failure.at
      }
    }
  }
}

// Returns the load, the failure and the pass. It starts from the failures, since they're few.
pub fn find_split_result(
  loads: Map<LoadId, Load>,
  tests: [MachineTest],
) -> (LoadId, MachineTest, MachineTest)? {
  claim (result is not none) == has_split_result(loads, tests)

  for failure in tests {
    if failure.outcome != :failed { continue }
    for id, load in loads {
      if not failure.ran_in(load) { continue }
      for pass in tests {
        if pass.ran_in(load)
            and pass.at != failure.at
            and pass.is_pass_of(load.machine, failure.kind) {
          return (id, failure, pass)
        }
      }
    }
  }

  none
}

// An Amount's unit is a hundredth, which is 10,000 microseconds.
pub spec fn has_room_for_readings(load: Load) -> Bool {
  holding = load.readings.hold_seconds?.units else 0
  drying = load.readings.drying_seconds?.units else 0
  holding >= 0
    and drying >= 0
    and load.started.micros() + (holding + drying) * 10_000 <= load.finished.micros()
}

pub fn readings_fit(load: Load) -> Bool {
  claim result == has_room_for_readings(load)

  holding = load.readings.hold_seconds else 0
  drying = load.readings.drying_seconds else 0

  // This subtracts, since the sum of two mistyped readings could overflow.
  holding >= 0 and 0 <= drying <= load.seconds() - holding
}

pub spec fn has_limit_of_zero_or_less(accepted: Tables) -> Bool {
  opaque
  any _, category in accepted.categories {
    any _, limits in category.cycles { not are_above_zero(limits) }
  }
}

spec fn are_above_zero(limits: CycleLimits) -> Bool {
  limits.min_celsius > 0
    and limits.max_celsius > 0
    and limits.min_hold_seconds > 0
    and (if limits.min_kpa is some(kpa) { kpa > 0 })
    and (if limits.min_drying_seconds is some(seconds) { seconds > 0 })
}

pub fn find_limit_of_zero_or_less(accepted: Tables) -> (CategoryName, CycleName, Measure)? {
  claim (result is not none) == has_limit_of_zero_or_less(accepted)

  for name, category in accepted.categories {
    for cycle, limits in category.cycles {
      if first_of_zero_or_less(limits) is some(measure) { return (name, cycle, measure) }
    }
  }

  none
}

fn first_of_zero_or_less(limits: CycleLimits) -> Measure? {
  claim (result is none) == are_above_zero(limits)

  Measure.all.first_where(measure => measure.limit_in(limits) is some(limit) and limit <= 0)
}
