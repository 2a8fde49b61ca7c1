// Checks the machine tests that some instruments, such as implants, need to pass in their own load.
import ./findings { Findings, Gap }
import ./records { Load, MachineTest, Pack }
import ./tables { Tables, TestKind }

pub spec fn has_load_tests(pack: Pack, load: Load, accepted: Tables, tests: [MachineTest]) -> Bool {
  opaque
  every instrument, _ in pack.contents {
    if accepted.instruments.get(instrument) is some(entry)
        and accepted.categories.get(entry.category) is some(category) {
      every kind in category.load_tests { passed_in(load, kind, tests) }
    }
  }
}

spec fn passed_in(load: Load, kind: TestKind, tests: [MachineTest]) -> Bool {
  opaque
  any pass in tests {
    pass.machine == load.machine
      and pass.kind == kind
      and pass.outcome == :passed
      and load.started <= pass.at <= load.finished
  }
}

pub fn check_load_tests(
  pack: Pack,
  load: Load,
  accepted: Tables,
  tests: [MachineTest],
) -> Findings {
  claim result.is_clear() == has_load_tests(pack, load, accepted, tests)
  claim not result.has_fault()

  var gaps = List<Gap>()
  for instrument, _ in pack.contents {
    // An instrument that isn't in the tables is reported by the check of its cycle.
    category = accepted.category_of(instrument) else continue
    for kind in category.load_tests {
      if not has_pass_in(load, kind, tests) { gaps.push_unique(:no_test_in_load(kind)) }
    }
  }

  Findings { gaps }
}

fn has_pass_in(load: Load, kind: TestKind, tests: [MachineTest]) -> Bool {
  claim result == passed_in(load, kind, tests)

  tests.any(run => run.ran_in(load) and run.is_pass_of(load.machine, kind))
}
