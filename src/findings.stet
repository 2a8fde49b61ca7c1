// What a check can find against a pack, and the status that follows from it.
import ./cycles { Measure, Miss }
import ./holds { Hold }
import ./records { Condition, LoadId, MachineTest, Use }
import ./tables { CycleName, Days, InstrumentName, MachineId, StripKind, TestKind, WrappingName }

pub type Status = released | waiting | reprocess

// Evidence against a pack, which only reprocessing clears.
pub type Fault =
  | held(Hold)
  | cycle_unsuited(CycleName, InstrumentName)
  | limit_missed(Miss)
  | limit_out_of_reach(Miss)  // The reading is missing, but couldn't have met the limit.
  | strip_failed(StripKind)
  | load_strip_failed(StripKind)
  | wrapping_damaged(Condition)
  | wrapping_unsuited(CycleName, WrappingName)
  | expired(sterilized: Moment, shelf_days: Days)
  | used(Use)

// Evidence that's missing, and may still be supplied.
pub type Gap =
  | no_contents
  | no_load
  | unknown_load(LoadId)
  | load_unfinished(Moment)
  | unknown_machine(MachineId)
  | no_current_test(TestKind)
  | no_test_in_load(TestKind)
  | test_pending(MachineTest)
  | unknown_instrument(InstrumentName)
  | no_reading(Measure)
  | no_strip(StripKind)
  | strip_pending(StripKind)
  | load_strip_pending(StripKind)
  | no_wrapping
  | unknown_wrapping(WrappingName)
  | wrapping_unchecked

pub data Findings { faults: List<Fault> = [], gaps: List<Gap> = [] }

pub fn Findings.is_clear(self) -> Bool { @faults.is_empty() and @gaps.is_empty() }
pub fn Findings.has_fault(self) -> Bool { not @faults.is_empty() }

pub fn Findings.add(edit self, take more: Findings) {
  @faults.append(take more.faults)
  @gaps.append(take more.gaps)
}

// A fault outweighs a gap, since nothing that fills the gap could release the pack.
pub fn Findings.status(self) -> Status {
  if @is_clear() { :released } else if @has_fault() { :reprocess } else { :waiting }
}
