// The clinic's own acceptance tables. The library has no clinical limits built in.
import ./names { Name }
import ./records { MachineTest }

pub type MachineId = Name<Machine>
pub type TestKind = Name<MachineTest>

// How long something lasts, in calendar days in Tokyo. Its own day counts, so 1 is "until
// midnight".
pub type Days = Int where it >= 1

// `tests` has each kind of test that the machine needs, and how long a pass lasts.
pub data Machine { tests: Map<TestKind, Days> } where not tests.is_empty(), "needs a kind of test"
