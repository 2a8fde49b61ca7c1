import ./findings { Status }
import ./samples { clinic_tables, good_readings, load_at }

fn check_with(contents: [InstrumentName], readings: Readings) -> Findings {
  check_cycle(contents, Load { ..load_at("05 09:00"), readings }, clinic_tables())
}

fn missed(
  measure: Measure,
  reading: Amount,
  instrument: InstrumentName,
  limit: Amount,
) -> Findings {
  Findings {
    faults: [:limit_missed(Miss { measure, reading, demand: Demand { instrument, limit } })],
  }
}

test "each reading is judged by the instrument that demands most of it" {
  var both: List<InstrumentName> = ["mirror", "handpiece"]
  if each(false, true) { both.reverse() }
  expect check_with(both, Readings { ..good_readings, lowest_celsius: 133.99 })
    == missed(:lowest_temperature, 133.99, "handpiece", 134)
  expect check_with(both, Readings { ..good_readings, highest_celsius: 136.01 })
    == missed(:highest_temperature, 136.01, "mirror", 136)
  expect check_with(both, Readings { ..good_readings, hold_seconds: 100 })
    == missed(:holding_time, 100, "handpiece", 210)
  expect check_with(both, Readings { ..good_readings, lowest_kpa: 202 })
    == missed(:pressure, 202, "handpiece", 203)
  expect check_with(both, Readings { ..good_readings, drying_seconds: 599 })
    == missed(:drying_time, 599, "handpiece", 600)
}

test "a reading exactly at its limit meets it" {
  readings = Readings {
    lowest_celsius: 134,
    highest_celsius: 136,
    hold_seconds: 210,
    lowest_kpa: 203,
    drying_seconds: 600,
  }

  expect check_with(["mirror", "handpiece"], readings).is_clear()
}

test "a reading is needed only if an instrument sets a limit on it" {
  readings = Readings { ..good_readings, drying_seconds: none }
  expect check_with(["mirror"], readings).is_clear()
  expect check_with(["mirror", "handpiece"], readings)
    == Findings { gaps: [:no_reading(:drying_time)] }
}

test "good readings don't make up for the wrong cycle" {
  load = Load { ..load_at("05 09:00"), cycle: "N134" }
  expect check_cycle(["mirror"], load, clinic_tables()).is_clear()
  expect check_cycle(["mirror", "handpiece"], load, clinic_tables())
    == Findings { faults: [:cycle_unsuited("N134", "handpiece")] }
}

test "an instrument that isn't in the tables leaves a gap" {
  expect check_with(["mirror", "miror"], good_readings)
    == Findings { gaps: [:unknown_instrument("miror")] }
}

// Together, a mirror and a handpiece need 134 to 136 °C, 210 s of holding and 600 s of drying.
fn status_by_heat(lowest_celsius: Amount?, highest_celsius: Amount?) -> Status {
  readings = Readings { ..good_readings, lowest_celsius, highest_celsius }
  check_with(["mirror", "handpiece"], readings).status()
}

test status_by_heat {
  none, 133.99 => :reprocess
  none, 134    => :waiting
  136.01, none => :reprocess
  136, none    => :waiting
  none, none   => :waiting
}

fn status_by_times(length: Duration, hold_seconds: Amount?, drying_seconds: Amount?) -> Status {
  usual = load_at("05 09:00")
  readings = Readings { ..good_readings, hold_seconds, drying_seconds }
  load = Load { ..usual, finished: usual.started + length, readings }
  check_cycle(["mirror", "handpiece"], load, clinic_tables()).status()
}

// Each time is compared with the whole load, and not with what the other leaves of it.
test status_by_times {
  600s - 1us, 210, none => :reprocess
  600s, 210, none       => :waiting
  600s, none, 600       => :waiting
  600s, none, none      => :waiting
}

test "a load exactly as long as the holding time waits for that reading" {
  usual = load_at("05 09:00")
  readings = Readings { ..good_readings, hold_seconds: none, drying_seconds: none }
  load = Load { ..usual, finished: usual.started + 180s, readings }
  expect check_cycle(["mirror"], load, clinic_tables())
    == Findings { gaps: [:no_reading(:holding_time)] }
}

test "a cold load with both temperatures has just one reason" {
  expect check_with(["mirror"], Readings {
    ..good_readings,
    lowest_celsius: 99,
    highest_celsius: 100,
  }) == missed(:lowest_temperature, 99, "mirror", 132)
}
