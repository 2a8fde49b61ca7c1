// What a check can find against a pack, and the status that follows from it.
import ./holds { Hold }
import ./records { MachineTest }
import ./tables { MachineId, TestKind }

pub type Status = released | waiting | reprocess

// Evidence against a pack, which only reprocessing clears.
pub type Fault = | held(Hold)

// Evidence that's missing, and may still be supplied.
pub type Gap = unknown_machine(MachineId) | no_current_test(TestKind) | test_pending(MachineTest)

pub data Findings { faults: List<Fault> = [], gaps: List<Gap> = [] }

pub fn Findings.is_clear(self) -> Bool { @faults.is_empty() and @gaps.is_empty() }
pub fn Findings.has_fault(self) -> Bool { not @faults.is_empty() }

// A fault outweighs a gap, since nothing that fills the gap could release the pack.
pub fn Findings.status(self) -> Status {
  if @is_clear() { :released } else if @has_fault() { :reprocess } else { :waiting }
}
