// Checks that a load's machine was known to be working when it ran.
import ./findings { Fault, Findings, Gap }
import ./holds { Doubts }
import ./records { Load, MachineTest }
import ./tables { Days, Machine, MachineId, TestKind }
import ./tokyo

// A recent enough test passed before the load or in it.
pub spec fn is_vouched_for(load: Load, kind: TestKind, days: Days, tests: [MachineTest]) -> Bool {
  opaque
  any pass in tests {
    pass.machine == load.machine
      and pass.kind == kind
      and pass.outcome == :passed
      and pass.at <= load.finished
      and tokyo.day_of(load.started) < tokyo.day_of(pass.at) + days
  }
}

pub spec fn is_tested(load: Load, machines: Map<MachineId, Machine>, tests: [MachineTest]) -> Bool {
  machines.get(load.machine) is some(machine)
    and every kind, days in machine.tests { is_vouched_for(load, kind, days, tests) }
}

pub fn check_machine(
  load: Load,
  machines: Map<MachineId, Machine>,
  tests: [MachineTest],
  doubts: Doubts,
) -> Findings {
  claim result.has_fault() == doubts.failed.any(hold => hold.covers(load))
  claim result.gaps.is_empty()
    == (is_tested(load, machines, tests) and not doubts.unread.any(hold => hold.covers(load)))

  unread = doubts.unread.filter(hold => hold.covers(load)).map(hold => Gap.test_pending(hold.cause))
  Findings {
    faults: doubts.failed.filter(hold => hold.covers(load)).map(hold => Fault.held(hold)),
    gaps: missing_tests(load, machines, tests) + unread,
  }
}

fn missing_tests(load: Load, machines: Map<MachineId, Machine>, tests: [MachineTest]) -> List<Gap> {
  claim result.is_empty() == is_tested(load, machines, tests)

  machine = machines.get(load.machine) else return [:unknown_machine(load.machine)]
  var gaps = List<Gap>()
  for kind, days in machine.tests {
    if not has_current_pass(load, kind, days, tests) { gaps.push(:no_current_test(kind)) }
  }

  gaps
}

fn has_current_pass(load: Load, kind: TestKind, days: Days, tests: [MachineTest]) -> Bool {
  claim result == is_vouched_for(load, kind, days, tests)

  tests.any(
    run => run.at <= load.finished
      and tokyo.days_between(run.at, load.started) < days
      and run.is_pass_of(load.machine, kind)
  )
}
