// Works out how far a failed or unread machine test casts doubt.
import ./incubation
import ./records { Load, MachineTest }
import ./tables { Machine, MachineId }

// The time in which a machine can't be trusted if the test `cause` failed. With no `last_pass` it
// reaches back to the machine's first load, and with no `next_pass` it hasn't ended.
pub data Hold { cause: MachineTest, last_pass: Moment?, next_pass: Moment? }

// The holds of the failed tests, and those that the unread tests would turn out to make by failing.
// A test that's still incubating has none.
pub data Doubts { failed: List<Hold>, unread: List<Hold> }

// A test bears on each load of its machine, unless a pass of the same kind stands between the two.
pub spec fn bears_on(cause: MachineTest, load: Load, tests: [MachineTest]) -> Bool {
  cause.machine == load.machine and not any other in tests {
    other.outcome == :passed
      and other.machine == load.machine
      and other.kind == cause.kind
      and (load.finished < other.at < cause.at or cause.at < other.at < load.started)
  }
}

pub spec fn is_held(load: Load, tests: [MachineTest]) -> Bool {
  any run in tests { run.outcome == :failed and bears_on(run, load, tests) }
}

pub spec fn awaits_result(
  load: Load,
  tests: [MachineTest],
  machines: Map<MachineId, Machine>,
  now: Moment,
) -> Bool {
  any run in tests {
    run.outcome == :pending
      and not incubation.incubates(run, machines, now)
      and bears_on(run, load, tests)
  }
}

pub spec fn are_doubts_of(
  doubts: Doubts,
  tests: [MachineTest],
  machines: Map<MachineId, Machine>,
  now: Moment,
) -> Bool {
  every load: Load {
    doubts.failed.any(hold => hold.covers(load)) == is_held(load, tests)
      and doubts.unread.any(hold => hold.covers(load)) == awaits_result(load, tests, machines, now)
  }
}

// The hold runs from the latest pass before its cause to the earliest one after it, and an end is
// open only if there's no such pass.
pub spec fn has_exact_ends(hold: Hold, tests: [MachineTest]) -> Bool {
  cause = hold.cause
  (if hold.last_pass is some(last) { last < cause.at and passed_at(last, cause, tests) })
    and (if hold.next_pass is some(next) { cause.at < next and passed_at(next, cause, tests) })
    and every run in tests {
      if is_like_pass(run, cause) {
        (if run.at < cause.at { hold.last_pass is some(last) and run.at <= last })
          and (if cause.at < run.at { hold.next_pass is some(next) and next <= run.at })
      }
    }
}

spec fn passed_at(at: Moment, cause: MachineTest, tests: [MachineTest]) -> Bool {
  any run in tests { is_like_pass(run, cause) and run.at == at }
}

// A pass of the same kind as the cause, on the same machine.
spec fn is_like_pass(run: MachineTest, cause: MachineTest) -> Bool {
  run.outcome == :passed and run.machine == cause.machine and run.kind == cause.kind
}

// Each failed test has one hold, in the order of the records, and there are no others.
pub spec fn are_exact(all_holds: [Hold], tests: [MachineTest]) -> Bool {
  opaque
  all_holds.map(hold => hold.cause) == tests.filter(run => run.outcome == :failed)
    and every hold in all_holds { has_exact_ends(hold, tests) }
}

// Finds a hold for each failed or overdue test. The tests may be in any order.
pub fn find_doubts(tests: [MachineTest], machines: Map<MachineId, Machine>, now: Moment) -> Doubts {
  claim are_exact(result.failed, tests)
  claim are_doubts_of(result, tests, machines, now)

  overdue = tests.filter(
    run => run.outcome == :pending and not incubation.is_incubating(run, machines, now)
  )
  Doubts {
    failed: tests.filter(run => run.outcome == :failed).map(run => hold_for(run, tests)),
    unread: overdue.map(run => hold_for(run, tests)),
  }
}

fn hold_for(cause: MachineTest, tests: [MachineTest]) -> Hold {
  claim result.cause == cause and has_exact_ends(result, tests)
  claim every load: Load { result.covers(load) == bears_on(cause, load, tests) }

  passes = tests.filter(run => run.is_pass_of(cause.machine, cause.kind)).map(run => run.at)
  Hold {
    cause,
    last_pass: passes.filter(at => at < cause.at).max(),
    next_pass: passes.filter(at => at > cause.at).min(),
  }
}

// A load that only touches the hold, at either end, is still held.
pub fn Hold.covers(self, load: Load) -> Bool {
  is_before = @last_pass is some(pass) and load.finished < pass
  is_after = @next_pass is some(pass) and pass < load.started
  load.machine == @cause.machine and not is_before and not is_after
}
