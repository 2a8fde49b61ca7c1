import ./answers { report_on }
import ./findings { Status }
import ./samples { clinic_tables, example, good_readings, january, load_at }

fn check_with(contents: [InstrumentName], readings: Readings) -> Findings {
  check_cycle(contents, Load { ..load_at("05 09:00"), readings }, clinic_tables())
}

fn missed(
  measure: Measure,
  reading: Amount,
  instrument: InstrumentName,
  limit: Amount,
) -> Findings {
  Findings {
    faults: [:limit_missed(Miss { measure, reading, demand: Demand { instrument, limit } })],
  }
}

test "each reading is judged by the instrument that demands most of it" {
  var both: List<InstrumentName> = ["mirror", "handpiece"]
  if each(false, true) { both.reverse() }
  expect check_with(both, Readings { ..good_readings, lowest_celsius: 133.99 })
    == missed(:lowest_temperature, 133.99, "handpiece", 134)
  expect check_with(both, Readings { ..good_readings, highest_celsius: 136.01 })
    == missed(:highest_temperature, 136.01, "mirror", 136)
  expect check_with(both, Readings { ..good_readings, hold_seconds: 100 })
    == missed(:holding_time, 100, "handpiece", 210)
  expect check_with(both, Readings { ..good_readings, lowest_kpa: 202 })
    == missed(:pressure, 202, "handpiece", 203)
  expect check_with(both, Readings { ..good_readings, drying_seconds: 599 })
    == missed(:drying_time, 599, "handpiece", 600)
}

test "a reading exactly at its limit meets it" {
  readings = Readings {
    lowest_celsius: 134,
    highest_celsius: 136,
    hold_seconds: 210,
    lowest_kpa: 203,
    drying_seconds: 600,
  }

  expect check_with(["mirror", "handpiece"], readings).is_clear()
}

test "a reading is needed only if an instrument sets a limit on it" {
  readings = Readings { ..good_readings, drying_seconds: none }
  expect check_with(["mirror"], readings).is_clear()
  expect check_with(["mirror", "handpiece"], readings)
    == Findings { gaps: [:no_reading(:drying_time)] }
}

test "good readings don't make up for the wrong cycle" {
  load = Load { ..load_at("05 09:00"), cycle: "N134" }
  expect check_cycle(["mirror"], load, clinic_tables()).is_clear()
  expect check_cycle(["mirror", "handpiece"], load, clinic_tables())
    == Findings { faults: [:cycle_unsuited("N134", "handpiece")] }
}

test "an instrument that isn't in the tables leaves a gap" {
  expect check_with(["mirror", "miror"], good_readings)
    == Findings { gaps: [:unknown_instrument("miror")] }
}

// Together, a mirror and a handpiece need 134 to 136 °C, 210 s of holding and 600 s of drying.
fn status_by_heat(lowest_celsius: Amount?, highest_celsius: Amount?) -> Status {
  readings = Readings { ..good_readings, lowest_celsius, highest_celsius }
  check_with(["mirror", "handpiece"], readings).status()
}

test status_by_heat {
  none, 133.99 => :reprocess
  none, 134    => :waiting
  136.01, none => :reprocess
  136, none    => :waiting
  none, none   => :waiting
}

fn status_by_times(length: Duration, hold_seconds: Amount?, drying_seconds: Amount?) -> Status {
  usual = load_at("05 09:00")
  readings = Readings { ..good_readings, hold_seconds, drying_seconds }
  load = Load { ..usual, finished: usual.started + length, readings }
  check_cycle(["mirror", "handpiece"], load, clinic_tables()).status()
}

// Each time is compared with the whole load, and not with what the other leaves of it.
test status_by_times {
  600s - 1us, 210, none => :reprocess
  600s, 210, none       => :waiting
  600s, none, 600       => :waiting
  600s, none, none      => :waiting
}

test "a load exactly as long as the holding time waits for that reading" {
  usual = load_at("05 09:00")
  readings = Readings { ..good_readings, hold_seconds: none, drying_seconds: none }
  load = Load { ..usual, finished: usual.started + 180s, readings }
  expect check_cycle(["mirror"], load, clinic_tables())
    == Findings { gaps: [:no_reading(:holding_time)] }
}

test "a cold load with both temperatures has just one reason" {
  expect check_with(["mirror"], Readings {
    ..good_readings,
    lowest_celsius: 99,
    highest_celsius: 100,
  }) == missed(:lowest_temperature, 99, "mirror", 132)
}

test "a load that was too cold or too hot is reprocessed, with a temperature missing" {
  (readings, reason) = each(
    (
      Readings { highest_celsius: 100, hold_seconds: 200 },
      "the highest temperature was 100 °C, but mirror needs at least 134 °C",
    ),
    (
      Readings { lowest_celsius: 160, hold_seconds: 200 },
      "the lowest temperature was 160 °C, but mirror allows at most 137 °C",
    ),
  )
  var clinic = example()
  clinic.loads["A-41"].readings = readings
  expect report_on(clinic).contains("Due for reprocessing (4)\n  P-101\n    - {reason}\n  P-102\n")
}

// The example's report if load A-41, which starts at 12:30, has no holding or drying time on
// record.
fn report_without_times(finished: Str) -> Text {
  var clinic = example()
  load = copy clinic.loads["A-41"]
  readings = Readings { ..load.readings, hold_seconds: none, drying_seconds: none }
  clinic.loads["A-41"] = Load { ..load, finished: january(finished), readings }
  report_on(clinic)
}

test "a load that was too short is reprocessed, with its holding and drying times missing" {
  expect report_without_times(finished: "07 12:31").contains("""
    Due for reprocessing (4)
      P-101
        - the load lasted 60 s, but mirror needs a holding time of at least 180 s
      P-102
        - the load lasted 60 s, but handpiece needs a holding time of at least 210 s
        - the load lasted 60 s, but handpiece needs a drying time of at least 600 s
      P-103
    """)
}

test "readings that are left out take no time, so even an instant load isn't refused" {
  expect report_without_times(finished: "07 12:30").contains("""
    Due for reprocessing (4)
      P-101
        - the load lasted 0 s, but mirror needs a holding time of at least 180 s
      P-102

    """)
}
