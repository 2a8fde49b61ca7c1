// "Missing evidence never releases a pack", tried on the JSON that the staff write.
import json { Tree }
import ./answers { findings_of }
import ./cycles { Measure }
import ./findings { Findings, Gap }
import ./records { PackId }
import ./release
import ./samples { good_records, january, morning, use_of }

// The fields of the staff's records, with paths such as packs.P1.strips.0.outcome. It leaves out
// the tables, which aren't evidence, and the instruments in `contents`: a pack that lists fewer is
// a different pack.
fn evidence_fields(source: Str) -> List<Text> {
  paths_in(json.parse(source).tree(), "")
    .filter(path => not path.starts_with("tables.") and not path.contains(".contents."))
}

fn paths_in(tree: Tree, prefix: Str) -> List<Text> {
  var paths = List<Text>()
  if tree is :list(items) {
    for index, item in items { paths += paths_in(item, "{prefix}{index}.") }
  } else if tree is :object(fields) {
    for index, name in fields.names {
      paths.push("{prefix}{name}")
      paths += paths_in(fields.values[index], "{prefix}{name}.")
    }
  }

  paths
}

// Takes the field out of the JSON, or writes null in its place.
fn leave_out(path: Str, source: Str, as_null: Bool = false) -> Text {
  var tree = json.parse(source).tree()
  blank(edit tree, path, as_null)
  tree.json()
}

fn blank(edit tree: Tree, path: Str, as_null: Bool) {
  (step, rest) = path.cut('.')
  some(below) = rest else {
    expect if as_null { tree.put(step, :null) } else { tree.remove(step) is not none }
    return
  }

  if edit tree is :list(items) {
    blank(edit items[step.to_int() else panic("that's an index")], below, as_null)
  } else {
    _ = tree.edit_at([step], inner => blank(edit inner, below, as_null)) else panic("no such field")
  }
}

// Records that are refused release nothing.
fn released_by(source: Str, now: Moment) -> List<PackId> {
  assessment = release.assess(records.from_json(source), now) catch _ { return [] }
  assessment.packs.filter((_, found) => found.status() == :released).keys()
}

fn good_pack_without(path: Str) -> Findings {
  clinic = records.from_json(leave_out(path, json.encode(good_records())))
  findings_of("P1", clinic)
}

fn gaps_without(path: Str) -> List<Gap> {
  found = good_pack_without(path)
  expect found.status() == :waiting
  found.gaps
}

fn no_readings() -> List<Gap> { Measure.all.map(measure => Gap.no_reading(measure)) }

test gaps_without {
  "machine_tests"                     => [:no_current_test("helix")]
  "loads"                             => [:unknown_load("L1")]
  "loads.L1.readings"                 => no_readings()
  "loads.L1.readings.lowest_celsius"  => [:no_reading(:lowest_temperature)]
  "loads.L1.readings.highest_celsius" => [:no_reading(:highest_temperature)]
  "loads.L1.readings.hold_seconds"    => [:no_reading(:holding_time)]
  "loads.L1.readings.lowest_kpa"      => [:no_reading(:pressure)]
  "loads.L1.readings.drying_seconds"  => [:no_reading(:drying_time)]
  "packs.P1.contents"                 => [:no_contents]
  "packs.P1.load"                     => [:no_load]
  "packs.P1.wrapping"                 => [:no_wrapping]
  "packs.P1.condition"                => [:wrapping_unchecked]
  "packs.P1.strips"                   => [:no_strip("type 4"), :no_strip("type 5")]
  "packs.P1.strips.1.outcome"         => [:strip_pending("type 5")]
}

test "a field with no safe default can't be left out" {
  path = each(
    "tables",
    "tables.machines",
    "tables.machines.A.tests",
    "tables.instruments",
    "tables.instruments.mirror.category",
    "tables.categories",
    "tables.categories.hollow.strips",
    "tables.categories.hollow.cycles",
    "tables.categories.hollow.cycles.B134.min_celsius",
    "tables.categories.hollow.cycles.B134.max_celsius",
    "tables.categories.hollow.cycles.B134.min_hold_seconds",
    "tables.wrappings",
    "tables.wrappings.pouch.cycles",
    "tables.wrappings.pouch.shelf_days",
    "machine_tests.3.machine",
    "machine_tests.3.kind",
    "machine_tests.3.at",
    "machine_tests.3.outcome",
    "loads.A-41.machine",
    "loads.A-41.cycle",
    "loads.A-41.started",
    "loads.A-41.finished",
    "packs.P-101.strips.0.kind",
    "kits.exam.needs",
  )
  expect records.from_json(leave_out(path, morning)) fails json.Error { cause: :missing, .. }
}

test "a use has to give its visit, pack, load and time" {
  uses = [use_of("V-1", "P1", "L1", "05 10:00")]
  source = json.encode(records.Records { ..good_records(), uses })
  path = each("uses.0.visit", "uses.0.pack", "uses.0.load", "uses.0.at")
  expect records.from_json(leave_out(path, source)) fails json.Error { cause: :missing, .. }
}

test "a limit that the tables leave out asks for no reading" {
  limits = records.from_json(morning).tables.categories["solid"].cycles["B134"]
  expect limits.min_kpa is none and limits.min_drying_seconds is none
}

// The fields that a pack is still released without. They're found in the JSON, so one that's added
// later is tried too.
fn spare_fields(clinic: records.Records) -> List<Text> {
  source = json.encode(clinic)
  evidence_fields(source)
    .filter(path => not released_by(leave_out(path, source), january("08 08:00")).is_empty())
}

test "a good pack needs every field of its records, but no list of kits, uses or load strips" {
  expect spare_fields(good_records()) == ["loads.L1.strips", "kits", "uses"]
}

test "a good pack with no strips of its own needs every field of its load's" {
  var clinic = good_records()
  clinic.loads["L1"].strips = replace(edit clinic.packs["P1"].strips, [])
  expect spare_fields(clinic) == ["packs.P1.strips", "kits", "uses"]
}

test "no field of the example, left out or null, releases another pack" {
  as_null = each(false, true)
  culprits = evidence_fields(morning).filter(path => {
    released_by(leave_out(path, morning, as_null), january("08 08:30")).any(id => id != "P-101")
  })

  expect culprits == []
}
