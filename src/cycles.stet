// Checks that a load's cycle suited every instrument in a pack.
import ./findings { Findings }
import ./records { Load, Readings }
import ./tables { Amount, CycleLimits, CycleName, InstrumentName, Tables }

pub type Measure = lowest_temperature | highest_temperature | holding_time | pressure | drying_time

// A limit on one measure, and the instrument that sets it.
pub data Demand { instrument: InstrumentName, limit: Amount }

// Shows that a load missed a pack's strictest limit on `measure`. In `Fault.limit_missed`,
// `reading` is that measure's own. In `Fault.limit_out_of_reach` that one is missing, and `reading`
// is the best that it could have been: the other temperature, or for a time, the length of the
// whole load.
pub data Miss { measure: Measure, reading: Amount, demand: Demand }

// The tables allow this cycle for the instrument, and each of its limits has a reading that meets
// it.
pub spec fn is_suited(instrument: InstrumentName, load: Load, accepted: Tables) -> Bool {
  entry = accepted.instruments.get(instrument) else return false
  category = accepted.categories.get(entry.category) else return false
  limits = category.cycles.get(load.cycle) else return false
  readings = load.readings
  readings.lowest_celsius is some(low)
    and low >= limits.min_celsius
    and readings.highest_celsius is some(high)
    and high <= limits.max_celsius
    and readings.hold_seconds is some(held)
    and held >= limits.min_hold_seconds
    and reaches(readings.lowest_kpa, limits.min_kpa)
    and reaches(readings.drying_seconds, limits.min_drying_seconds)
}

spec fn reaches(reading: Amount?, minimum: Amount?) -> Bool {
  least = minimum else return true
  reading is some(value) and value >= least
}

// The instrument is in the tables, and they don't allow this cycle for it, or a reading that's on
// record misses one of its limits, or the whole load was too short for a time that isn't on record.
pub spec fn is_unsuited(instrument: InstrumentName, load: Load, accepted: Tables) -> Bool {
  entry = accepted.instruments.get(instrument) else return false
  category = accepted.categories.get(entry.category) else return false
  limits = category.cycles.get(load.cycle) else return true
  readings = load.readings
  is_below(readings.lowest_celsius, limits.min_celsius)
    or is_below(limits.max_celsius, readings.highest_celsius)
    or is_below(readings.highest_celsius, limits.min_celsius)
    or is_below(limits.max_celsius, readings.lowest_celsius)
    or is_below(readings.hold_seconds, limits.min_hold_seconds)
    or is_below(readings.lowest_kpa, limits.min_kpa)
    or is_below(readings.drying_seconds, limits.min_drying_seconds)
    or (readings.hold_seconds is none and is_shorter(load, limits.min_hold_seconds))
    or (readings.drying_seconds is none and is_shorter(load, limits.min_drying_seconds))
}

// An Amount's unit is a hundredth, which is 10,000 microseconds.
spec fn is_shorter(load: Load, seconds: Amount?) -> Bool {
  seconds is some(least) and load.finished.micros() - load.started.micros() < least.units * 10_000
}

spec fn is_below(first: Amount?, second: Amount?) -> Bool {
  first is some(low) and second is some(high) and low < high
}

pub fn check_cycle(contents: [InstrumentName], load: Load, accepted: Tables) -> Findings {
  claim result.is_clear() == every instrument in contents { is_suited(instrument, load, accepted) }
  claim result.has_fault() == any instrument in contents { is_unsuited(instrument, load, accepted) }

  var found = check_listed(contents, load.cycle, accepted)
  for measure in Measure.all { found.add(check_reading(measure, contents, load, accepted)) }
  found
}

fn check_listed(contents: [InstrumentName], cycle: CycleName, accepted: Tables) -> Findings {
  claim result.is_clear()
    == every instrument in contents { accepted.limits_for(instrument, cycle) is not none }
  claim result.has_fault() == any instrument in contents {
    accepted.category_of(instrument) is not none and accepted.limits_for(instrument, cycle) is none
  }

  var found = Findings {}
  for instrument in contents {
    if accepted.category_of(instrument) is none {
      found.gaps.push(:unknown_instrument(instrument))
    } else if accepted.limits_for(instrument, cycle) is none {
      found.faults.push(:cycle_unsuited(cycle, instrument))
    }
  }

  found
}

fn check_reading(
  measure: Measure,
  contents: [InstrumentName],
  load: Load,
  accepted: Tables,
) -> Findings {
  claim result.is_clear() == every instrument in contents {
    if accepted.limits_for(instrument, load.cycle) is some(limits)
        and measure.limit_in(limits) is some(limit) {
      measure.reading_in(load.readings) is some(reading) and measure.meets(reading, limit)
    }
  }

  claim result.has_fault() == any instrument in contents {
    accepted.limits_for(instrument, load.cycle) is some(limits)
      and measure.limit_in(limits) is some(limit)
      and (measure.reading_in(load.readings) else measure.best_possible(load)) is some(reading)
      and not measure.meets(reading, limit)
  }

  demand = strictest(measure, contents, load.cycle, accepted) else return Findings {}
  reading = measure.reading_in(load.readings) else return check_missing(measure, demand, load)
  if measure.meets(reading, demand.limit) { return Findings {} }
  Findings { faults: [:limit_missed(Miss { measure, reading, demand })] }
}

// A pack waits for a missing reading only if that could still meet the limit.
fn check_missing(measure: Measure, demand: Demand, load: Load) -> Findings {
  if measure.best_possible(load) is some(best) and not measure.meets(best, demand.limit) {
    return Findings { faults: [:limit_out_of_reach(Miss { measure, reading: best, demand })] }
  }

  Findings { gaps: [:no_reading(measure)] }
}

// The most demanding instrument is found for each measure, since one may need the longest time
// while another stands the least heat. On a tie, it's the first.
fn strictest(
  measure: Measure,
  contents: [InstrumentName],
  cycle: CycleName,
  accepted: Tables,
) -> Demand? {
  var most: Demand? = none
  for instrument in contents {
    limits = accepted.limits_for(instrument, cycle) else continue
    limit = measure.limit_in(limits) else continue
    if most is some(so_far) and measure.meets(so_far.limit, limit) { continue }
    most = Demand { instrument, limit }
  }

  most
}

fn Measure.meets(self, value: Amount, limit: Amount) -> Bool {
  if self == :highest_temperature { value <= limit } else { value >= limit }
}

pub fn Measure.limit_in(self, limits: CycleLimits) -> Amount? {
  match self {
    :lowest_temperature => limits.min_celsius
    :highest_temperature => limits.max_celsius
    :holding_time => limits.min_hold_seconds
    :pressure => limits.min_kpa
    :drying_time => limits.min_drying_seconds
  }
}

fn Measure.reading_in(self, readings: Readings) -> Amount? {
  match self {
    :lowest_temperature => readings.lowest_celsius
    :highest_temperature => readings.highest_celsius
    :holding_time => readings.hold_seconds
    :pressure => readings.lowest_kpa
    :drying_time => readings.drying_seconds
  }
}

// The best that a missing reading could have been, going by the rest of the load's record.
fn Measure.best_possible(self, load: Load) -> Amount? {
  match self {
    :lowest_temperature => load.readings.highest_celsius
    :highest_temperature => load.readings.lowest_celsius
    :holding_time | :drying_time => load.seconds()
    :pressure => none
  }
}
