// What the staff record: loads, packs and machine tests.
import ./names { Name }
import ./tables { MachineId, TestKind }

pub type LoadId = Name<Load>

// The result of a machine test or an indicator strip. It's pending until someone has read it.
pub type Outcome = passed | failed | pending

// One run of a sterilizer.
pub data Load { machine: MachineId, started: Moment, finished: Moment }
  where started <= finished, "can't finish before it starts"

// `at` is when the test ran in the machine, and not when its result was read.
pub data MachineTest { machine: MachineId, kind: TestKind, at: Moment, outcome: Outcome = :pending }
