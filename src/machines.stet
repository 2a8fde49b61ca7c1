// Checks that a load's machine was known to be working when it ran.
import ./findings { Fault, Findings, Gap }
import ./holds { Hold }
import ./records { Load, MachineTest }
import ./tables { Days, Machine, MachineId, TestKind }
import ./tokyo

// A recent enough test passed before the load or in it.
pub spec fn is_vouched_for(load: Load, kind: TestKind, days: Days, tests: [MachineTest]) -> Bool {
  opaque
  any pass in tests {
    pass.machine == load.machine
      and pass.kind == kind
      and pass.outcome == :passed
      and pass.at <= load.finished
      and tokyo.day_of(load.started) < tokyo.day_of(pass.at) + days
  }
}

pub spec fn is_tested(load: Load, machines: Map<MachineId, Machine>, tests: [MachineTest]) -> Bool {
  machines.get(load.machine) is some(machine)
    and every kind, days in machine.tests { is_vouched_for(load, kind, days, tests) }
}

// The test ran before the load or in it, has no result, and no pass of its kind came in between.
pub spec fn waits_for(load: Load, unread: MachineTest, tests: [MachineTest]) -> Bool {
  unread.machine == load.machine
    and unread.outcome == :pending
    and unread.at <= load.finished
    and every pass in tests {
      if pass.machine == load.machine and pass.kind == unread.kind and pass.outcome == :passed {
        pass.at <= unread.at or pass.at >= load.started
      }
    }
}

pub spec fn has_all_results(load: Load, tests: [MachineTest]) -> Bool {
  not any unread in tests { waits_for(load, unread, tests) }
}

pub fn check_machine(
  load: Load,
  machines: Map<MachineId, Machine>,
  tests: [MachineTest],
  all_holds: [Hold],
) -> Findings {
  claim result.has_fault() == all_holds.any(hold => hold.covers(load))
  claim result.gaps.is_empty()
    == (is_tested(load, machines, tests) and has_all_results(load, tests))

  Findings {
    faults: all_holds.filter(hold => hold.covers(load)).map(hold => Fault.held(hold)),
    gaps: missing_tests(load, machines, tests) + unread_tests(load, tests),
  }
}

fn missing_tests(load: Load, machines: Map<MachineId, Machine>, tests: [MachineTest]) -> List<Gap> {
  claim result.is_empty() == is_tested(load, machines, tests)

  machine = machines.get(load.machine) else return [:unknown_machine(load.machine)]
  var gaps = List<Gap>()
  for kind, days in machine.tests {
    if not has_current_pass(load, kind, days, tests) { gaps.push(:no_current_test(kind)) }
  }

  gaps
}

fn has_current_pass(load: Load, kind: TestKind, days: Days, tests: [MachineTest]) -> Bool {
  claim result == is_vouched_for(load, kind, days, tests)

  tests.any(
    run => run.at <= load.finished
      and tokyo.days_between(run.at, load.started) < days
      and run.is_pass_of(load.machine, kind)
  )
}

fn unread_tests(load: Load, tests: [MachineTest]) -> List<Gap> {
  claim result.is_empty() == has_all_results(load, tests)

  last_passes = last_passes_before(load, tests)
  var gaps = List<Gap>()
  for run in tests {
    if run.outcome != :pending or run.machine != load.machine or run.at > load.finished { continue }
    if last_passes.get(run.kind) is some(pass) and pass > run.at { continue }
    gaps.push(:test_pending(run))
  }

  gaps
}

fn last_passes_before(load: Load, tests: [MachineTest]) -> Map<TestKind, Moment> {
  claim every run in tests {
    if run.outcome == :passed and run.machine == load.machine and run.at < load.started {
      result.get(run.kind) is some(last) and run.at <= last
    }
  }

  claim every kind, last in result {
    last < load.started
      and any run in tests { run.is_pass_of(load.machine, kind) and run.at == last }
  }

  var last_passes = Map<TestKind, Moment>()
  for run in tests {
    if run.outcome == :passed and run.machine == load.machine and run.at < load.started {
      edit last = last_passes.get_or_insert(run.kind, run.at)
      last = max(last, run.at)
    }
  }

  last_passes
}
