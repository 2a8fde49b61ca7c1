// Works out how far a failed machine test casts doubt.
import ./records { Load, MachineTest }

// The time in which a machine can't be trusted. With no `last_pass` it reaches back to the
// machine's first load, and with no `next_pass` it hasn't ended.
pub data Hold { failure: MachineTest, last_pass: Moment?, next_pass: Moment? }

// A failure holds each load of its machine, unless a pass of the same kind stands between the two.
pub spec fn is_held_by(load: Load, failure: MachineTest, tests: [MachineTest]) -> Bool {
  failure.outcome == :failed and failure.machine == load.machine and not any other in tests {
    other.outcome == :passed
      and other.machine == load.machine
      and other.kind == failure.kind
      and (load.finished < other.at < failure.at or failure.at < other.at < load.started)
  }
}

pub spec fn is_held(load: Load, tests: [MachineTest]) -> Bool {
  any failure in tests { is_held_by(load, failure, tests) }
}

// Returns a hold for each failed test. The tests may be in any order.
pub fn find_holds(tests: [MachineTest]) -> List<Hold> {
  claim every load: Load {
    result.any(hold => hold.covers(load)) == is_held(load, tests)
  }

  tests.filter(run => run.outcome == :failed).map(failure => hold_for(failure, tests))
}

fn hold_for(failure: MachineTest, tests: [MachineTest]) -> Hold {
  claim if failure.outcome == :failed {
    every load: Load { result.covers(load) == is_held_by(load, failure, tests) }
  }

  passes = tests.filter(run => run.is_pass_of(failure.machine, failure.kind)).map(run => run.at)
  Hold {
    failure,
    last_pass: passes.filter(at => at < failure.at).max(),
    next_pass: passes.filter(at => at > failure.at).min(),
  }
}

// A load that only touches the hold, at either end, is still held.
pub fn Hold.covers(self, load: Load) -> Bool {
  is_before = @last_pass is some(pass) and load.finished < pass
  is_after = @next_pass is some(pass) and pass < load.started
  load.machine == @failure.machine and not is_before and not is_after
}
