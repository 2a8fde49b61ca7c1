// The clinic's own acceptance tables. The library has no clinical limits built in.
import ./names { Name }
import ./records { MachineTest, Strip }

pub type MachineId = Name<Machine>
pub type TestKind = Name<MachineTest>
pub type InstrumentName = Name<Instrument>
pub type CategoryName = Name<Category>
pub type CycleName = Name<CycleLimits>
pub type WrappingName = Name<Wrapping>
pub type StripKind = Name<Strip>

// How long something lasts, in calendar days in Tokyo. Its own day counts, so 1 is "until
// midnight".
pub type Days = Int where it >= 1

// How long a test takes to read, counted in the same way.
pub type IncubationDays = Int where 1 <= it <= 30

// A reading, or a limit on one. It's exact, so 133.99 never rounds up to 134.
pub type Amount = Decimal(2)

pub data Tables {
  machines: Map<MachineId, Machine>,
  instruments: Map<InstrumentName, Instrument>,
  categories: Map<CategoryName, Category>,
  wrappings: Map<WrappingName, Wrapping>,
}

// `tests` has each kind of test that the machine needs, and how long a pass lasts. A kind that
// isn't in `incubation_days` has its result due at once.
pub data Machine {
  tests: Map<TestKind, Days>,
  incubation_days: Map<TestKind, IncubationDays> = Map(),
} where not tests.is_empty(), "needs a kind of test"

pub data Instrument { category: CategoryName }

// What a group of instruments demands. A cycle that isn't listed doesn't suit them, and their pack
// needs each kind of indicator strip in `strips`. Each kind of machine test in `load_tests` has to
// pass in the pack's own load.
pub data Category {
  cycles: Map<CycleName, CycleLimits>,
  strips: List<StripKind>,
  load_tests: List<TestKind> = [],
} where not strips.is_empty(), "needs a kind of strip"

// `cycles` are the ones that the wrapping suits.
pub data Wrapping { cycles: List<CycleName>, shelf_days: Days }

// A `max_celsius` of zero or less is left for `assess` to refuse, as any such limit is, since only
// its message can name the category and the cycle.
pub data CycleLimits {
  min_celsius: Amount,
  max_celsius: Amount,
  min_hold_seconds: Amount,
  min_kpa: Amount? = none,
  min_drying_seconds: Amount? = none,
} where min_celsius <= max_celsius or max_celsius <= 0, "has min_celsius above max_celsius"

pub fn Tables.category_of(self, instrument: InstrumentName) -> read Category? {
  @categories.get((try @instruments.get(instrument)).category)
}

pub fn Tables.limits_for(self, instrument: InstrumentName, cycle: CycleName) -> CycleLimits? {
  (try @category_of(instrument)).cycles.get(cycle)
}
