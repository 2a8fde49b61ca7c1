// Finds slips of the pen that leave records which can't be true.
import ./records { MachineTest }

// Some test is listed above an older one of the same kind, on the same machine.
pub spec fn has_tests_out_of_order(tests: [MachineTest]) -> Bool {
  opaque
  any row, below in tests {
    any above in tests[..row] {
      above.machine == below.machine and above.kind == below.kind and above.at > below.at
    }
  }
}
