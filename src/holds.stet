// Works out how far a failed machine test casts doubt.
import ./records { Load, MachineTest }

// The time in which a machine can't be trusted. With no `last_pass` it reaches back to the
// machine's first load, and with no `next_pass` it hasn't ended.
pub data Hold { failure: MachineTest, last_pass: Moment?, next_pass: Moment? }

// A failure holds each load of its machine, unless a pass of the same kind stands between the two.
pub spec fn is_held_by(load: Load, failure: MachineTest, tests: [MachineTest]) -> Bool {
  failure.outcome == :failed and failure.machine == load.machine and not any other in tests {
    other.outcome == :passed
      and other.machine == load.machine
      and other.kind == failure.kind
      and (load.finished < other.at < failure.at or failure.at < other.at < load.started)
  }
}

pub spec fn is_held(load: Load, tests: [MachineTest]) -> Bool {
  any failure in tests { is_held_by(load, failure, tests) }
}

// The hold runs from the latest pass before its failure to the earliest one after it, and an end is
// open only if there's no such pass.
pub spec fn has_exact_ends(hold: Hold, tests: [MachineTest]) -> Bool {
  failure = hold.failure
  (if hold.last_pass is some(last) { last < failure.at and passed_at(last, failure, tests) })
    and (if hold.next_pass is some(next) { failure.at < next and passed_at(next, failure, tests) })
    and every run in tests {
      if is_like_pass(run, failure) {
        (if run.at < failure.at { hold.last_pass is some(last) and run.at <= last })
          and (if failure.at < run.at { hold.next_pass is some(next) and next <= run.at })
      }
    }
}

spec fn passed_at(at: Moment, failure: MachineTest, tests: [MachineTest]) -> Bool {
  any run in tests { is_like_pass(run, failure) and run.at == at }
}

// A pass of the same kind as the failure, on the same machine.
spec fn is_like_pass(run: MachineTest, failure: MachineTest) -> Bool {
  run.outcome == :passed and run.machine == failure.machine and run.kind == failure.kind
}

// Each failed test has one hold, in the order of the records, and there are no others.
pub spec fn are_exact(all_holds: [Hold], tests: [MachineTest]) -> Bool {
  opaque
  all_holds.map(hold => hold.failure) == tests.filter(run => run.outcome == :failed)
    and every hold in all_holds { has_exact_ends(hold, tests) }
}

// Returns a hold for each failed test. The tests may be in any order.
pub fn find_holds(tests: [MachineTest]) -> List<Hold> {
  claim are_exact(result, tests)
  claim every load: Load {
    result.any(hold => hold.covers(load)) == is_held(load, tests)
  }

  tests.filter(run => run.outcome == :failed).map(failure => hold_for(failure, tests))
}

fn hold_for(failure: MachineTest, tests: [MachineTest]) -> Hold {
  claim result.failure == failure and has_exact_ends(result, tests)
  claim if failure.outcome == :failed {
    every load: Load { result.covers(load) == is_held_by(load, failure, tests) }
  }

  passes = tests.filter(run => run.is_pass_of(failure.machine, failure.kind)).map(run => run.at)
  Hold {
    failure,
    last_pass: passes.filter(at => at < failure.at).max(),
    next_pass: passes.filter(at => at > failure.at).min(),
  }
}

// A load that only touches the hold, at either end, is still held.
pub fn Hold.covers(self, load: Load) -> Bool {
  is_before = @last_pass is some(pass) and load.finished < pass
  is_after = @next_pass is some(pass) and pass < load.started
  load.machine == @failure.machine and not is_before and not is_after
}
