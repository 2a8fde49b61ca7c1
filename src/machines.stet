// Checks that a load's machine was known to be working when it ran.
import ./findings { Fault, Findings, Gap }
import ./holds { Hold }
import ./records { Load, MachineTest }
import ./tables { Days, Machine, MachineId, TestKind }
import ./tokyo

// A recent enough test passed before the load or in it, and each one that's still unread came after
// the load, or has been overtaken by a pass.
pub spec fn is_vouched_for(load: Load, kind: TestKind, days: Days, tests: [MachineTest]) -> Bool {
  opaque
  has_recent_pass = any pass in tests {
    pass.machine == load.machine
      and pass.kind == kind
      and pass.outcome == :passed
      and pass.at <= load.finished
      and tokyo.day_of(load.started) < tokyo.day_of(pass.at) + days
  }

  has_recent_pass and every unread in tests {
    if unread.machine == load.machine and unread.kind == kind and unread.outcome == :pending {
      load.finished < unread.at or any pass in tests {
        pass.machine == load.machine
          and pass.kind == kind
          and pass.outcome == :passed
          and unread.at < pass.at < load.started
      }
    }
  }
}

pub spec fn is_tested(load: Load, machines: Map<MachineId, Machine>, tests: [MachineTest]) -> Bool {
  machines.get(load.machine) is some(machine)
    and every kind, days in machine.tests { is_vouched_for(load, kind, days, tests) }
}

pub fn check_machine(
  load: Load,
  machines: Map<MachineId, Machine>,
  tests: [MachineTest],
  all_holds: [Hold],
) -> Findings {
  claim result.has_fault() == all_holds.any(hold => hold.covers(load))
  claim result.gaps.is_empty() == is_tested(load, machines, tests)

  Findings {
    faults: all_holds.filter(hold => hold.covers(load)).map(hold => Fault.held(hold)),
    gaps: test_gaps(load, machines, tests),
  }
}

fn test_gaps(load: Load, machines: Map<MachineId, Machine>, tests: [MachineTest]) -> List<Gap> {
  claim result.is_empty() == is_tested(load, machines, tests)

  machine = machines.get(load.machine) else return [:unknown_machine(load.machine)]
  var gaps = List<Gap>()
  for kind, days in machine.tests {
    if test_gap(load, kind, days, tests) is some(gap) { gaps.push(gap) }
  }

  gaps
}

fn test_gap(load: Load, kind: TestKind, days: Days, tests: [MachineTest]) -> Gap? {
  claim (result is none) == is_vouched_for(load, kind, days, tests)

  so_far = tests.filter(
    run => run.at <= load.finished and run.machine == load.machine and run.kind == kind
  )
  passes = so_far.filter(run => run.outcome == :passed)
  if so_far.filter(run => run.outcome == :pending).max_by(run => run.at) is some(unread)
      and not passes.any(pass => unread.at < pass.at < load.started) {
    return :test_pending(unread)
  }

  if passes.any(pass => tokyo.days_between(pass.at, load.started) < days) { return none }
  :no_current_test(kind)
}
