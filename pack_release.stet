// Decides which sterilized dental instrument packs may be used. This is all that a caller imports.

pub module

import json
import ./src/cycles
import ./src/findings
import ./src/holds
import ./src/incubation
import ./src/kits
import ./src/records
import ./src/refusals
import ./src/release
import ./src/report
import ./src/spellings
import ./src/tables

// Reads records from JSON, and refuses a repeated or misspelled field.
pub fn from_json(source: [u8]) -> Records fails json.Error { records.from_json(source) }

// Gives each pack its status at the time `now`, and finds the incomplete kits.
pub fn assess(clinic: Records, now: Moment) -> Assessment fails BadRecord {
  // So all that's proved of `release.assess` holds here too.
  claim fails == refusals.has_bad_record(clinic, now)
  claim if succeeds { identical(result, release.assess(clinic, now)) }

  release.assess(clinic, now)
}

// The morning report.
pub fn render(assessment: Assessment) -> Text { report.render(assessment) }

pub fn describe_bad_record(bad: BadRecord) -> Text { report.describe_bad_record(bad) }

// The clinic's acceptance tables
pub type Tables = tables.Tables
pub type Machine = tables.Machine
pub type Instrument = tables.Instrument
pub type Category = tables.Category
pub type CycleLimits = tables.CycleLimits
pub type Wrapping = tables.Wrapping

// What the staff record
pub type Records = records.Records
pub type MachineTest = records.MachineTest
pub type Load = records.Load
pub type Readings = records.Readings
pub type Pack = records.Pack
pub type Strip = records.Strip
pub type Kit = records.Kit
pub type Use = records.Use
pub type Outcome = records.Outcome
pub type Condition = records.Condition

// Names and numbers
pub type MachineId = tables.MachineId
pub type LoadId = records.LoadId
pub type PackId = records.PackId
pub type KitId = records.KitId
pub type VisitId = records.VisitId
pub type TestKind = tables.TestKind
pub type StripKind = tables.StripKind
pub type InstrumentName = tables.InstrumentName
pub type CategoryName = tables.CategoryName
pub type CycleName = tables.CycleName
pub type WrappingName = tables.WrappingName
pub type Amount = tables.Amount
pub type Days = tables.Days
pub type IncubationDays = tables.IncubationDays
pub type Count = records.Count

// The answer
pub type Assessment = release.Assessment
pub type Status = findings.Status
pub type Findings = findings.Findings
pub type Fault = findings.Fault
pub type Gap = findings.Gap
pub type Hold = holds.Hold
pub type Incubation = incubation.Incubation
pub type Miss = cycles.Miss
pub type Measure = cycles.Measure
pub type Demand = cycles.Demand
pub type Shortfall = kits.Shortfall
pub type BadRecord = refusals.BadRecord
pub type UseMistake = refusals.UseMistake
pub type Lookalikes = spellings.Lookalikes
