// What a check can find against a pack, and the status that follows from it.
import ./cycles { Measure, Miss }
import ./holds { Hold }
import ./records { MachineTest }
import ./tables { CycleName, InstrumentName, MachineId, TestKind }

pub type Status = released | waiting | reprocess

// Evidence against a pack, which only reprocessing clears.
pub type Fault = held(Hold) | cycle_unsuited(CycleName, InstrumentName) | limit_missed(Miss)

// Evidence that's missing, and may still be supplied.
pub type Gap =
  | unknown_machine(MachineId)
  | no_current_test(TestKind)
  | test_pending(MachineTest)
  | unknown_instrument(InstrumentName)
  | no_reading(Measure)

pub data Findings { faults: List<Fault> = [], gaps: List<Gap> = [] }

pub fn Findings.is_clear(self) -> Bool { @faults.is_empty() and @gaps.is_empty() }
pub fn Findings.has_fault(self) -> Bool { not @faults.is_empty() }

pub fn Findings.add(edit self, take more: Findings) {
  @faults.append(take more.faults)
  @gaps.append(take more.gaps)
}

// A fault outweighs a gap, since nothing that fills the gap could release the pack.
pub fn Findings.status(self) -> Status {
  if @is_clear() { :released } else if @has_fault() { :reprocess } else { :waiting }
}
