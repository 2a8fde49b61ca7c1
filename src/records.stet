// What the staff record: machine tests, loads, packs, kits and uses.
import json { Json }
import ./json_errors
import ./names { Name }
import ./tables {
  Amount, CycleName, InstrumentName, MachineId, StripKind, Tables, TestKind, WrappingName,
}

pub type PackId = Name<Pack>
pub type LoadId = Name<Load>
pub type KitId = Name<Kit>
pub type VisitId = Name<Use>
pub type Count = Int where it >= 1

pub data Records {
  tables: Tables,
  machine_tests: List<MachineTest> = [],
  loads: Map<LoadId, Load> = Map(),
  packs: Map<PackId, Pack> = Map(),
  kits: Map<KitId, Kit> = Map(),
  uses: List<Use> = [],
}

pub Records is Json

// Reads records from JSON. A repeated or misspelled field is refused, since skipping it could hide
// a failure.
pub fn from_json(source: [u8]) -> Records fails json.Error {
  json.decode_strict<Records>(source) catch e {
    fail json_errors.with_names(json_errors.with_tokyo_time(e), source)
  }
}

// The result of a machine test or an indicator strip. It's pending until someone has read it.
pub type Outcome = passed | failed | pending

// The state of a pack's wrapping, when someone last looked at it.
pub type Condition = intact | torn | wet | opened | unchecked

// No default stands for good evidence, so leaving a field out can't release a pack.
pub data Pack {
  contents: Map<InstrumentName, Count> = Map(),
  load: LoadId? = none,
  wrapping: WrappingName? = none,
  condition: Condition = :unchecked,
  strips: List<Strip> = [],
  kit: KitId? = none,
}

pub data Strip { kind: StripKind, outcome: Outcome = :pending }

// A treatment kit. A pack names the kit that it's set aside for, so it can't count toward two.
pub data Kit { needs: Map<InstrumentName, Count> }

// A pack that was used on a patient. It gives its own `load`, since the pack may have been
// sterilized again since, or left the records.
pub data Use { visit: VisitId, pack: PackId, load: LoadId, at: Moment }

// One run of a sterilizer. `finished` is when drying ended. `strips` count for every pack in it.
pub data Load {
  machine: MachineId,
  cycle: CycleName,
  started: Moment,
  finished: Moment,
  readings: Readings = Readings {},
  strips: List<Strip> = [],
} where started <= finished, "can't finish before it starts"

// How long the load lasted. It's rounded down, so a load that's just short of a limit stays short.
pub fn Load.seconds(self) -> Amount { Amount.units((@finished - @started).ms() / 10) }

// From the machine's printout. The temperatures and the pressure are those of the holding time. If
// the two temperatures could be swapped, a cycle that ran both too cold and too hot would pass.
pub data Readings {
  lowest_celsius: Amount? = none,
  highest_celsius: Amount? = none,
  hold_seconds: Amount? = none,
  lowest_kpa: Amount? = none,
  drying_seconds: Amount? = none,
}
  where not (lowest_celsius is some(low) and highest_celsius is some(high) and low > high),
    "has lowest_celsius above highest_celsius"

// `at` is when the test ran in the machine, and not when its result was read. `outcome` has no
// default, since a failure that was read as `pending` wouldn't have its loads reprocessed.
pub data MachineTest { machine: MachineId, kind: TestKind, at: Moment, outcome: Outcome }

pub fn MachineTest.is_pass_of(self, machine: MachineId, kind: TestKind) -> Bool {
  @outcome == :passed and @machine == machine and @kind == kind
}

pub fn MachineTest.ran_in(self, load: Load) -> Bool {
  load.started <= @at <= load.finished and @machine == load.machine
}
