// Writes a logbook as the JSON that the library reads, with the tests shuffled as far as they may
// be.
import json
import random
import /src/records {
  Kit, KitId, Load, LoadId, MachineTest, Pack, PackId, Readings, Records, Strip, Use, VisitId,
}
import /src/samples { clinic_tables, good_pack, good_readings }
import /src/tables { CycleName, InstrumentName, Machine, MachineId, StripKind, Tables, TestKind }
import ./histories { Batch, Check, History, Item, Kind, Needs, Sterilizer, Tool, Treatment, Usage }

fn Item.record(self, load: LoadId) -> Pack {
  var pack = Pack { ..good_pack(), load, kit: @kit.map(kit => KitId(kit.name)) }
  if not @with_handpiece { pack.contents = Map.of_pairs([("mirror", 2)]) }
  match @flaw else return pack {
    :no_contents => pack.contents.clear()
    :unlisted_instrument => pack.contents["laser"] = 1
    :no_wrapping => pack.wrapping = none
    :unchecked => pack.condition = :unchecked
    :no_strips => pack.strips.clear()
    :unread_strip => pack.strips[0].outcome = :pending
    :wet => pack.condition = :wet
    :failed_strip => pack.strips[1].outcome = :failed
  }

  pack
}

fn Batch.record(self, started: Moment, finished: Moment) -> Load {
  var readings = Readings { ..good_readings, hold_seconds: 24, drying_seconds: 36 }
  if @flaw == :no_pressure { readings.lowest_kpa = none }
  if @flaw == :short_hold { readings.hold_seconds = 20 }
  if @flaw == :cold_highest {
    readings = Readings { ..readings, lowest_celsius: none, highest_celsius: 100 }
  }

  if @flaw == :hot_lowest {
    readings = Readings { ..readings, lowest_celsius: 160, highest_celsius: none }
  }

  if @lasts == 0 or @flaw == :no_times {
    readings = Readings { ..readings, hold_seconds: none, drying_seconds: none }
  }

  cycle: CycleName = if @flaw == :wrong_cycle { "N134" } else { "B134" }
  strips = (@strips else []).map(strip => Strip {
    kind: StripKind("type {strip.number}"),
    outcome: strip.outcome,
  })

  Load { machine: MachineId(@machine.name), cycle, started, finished, readings, strips }
}

// The usual tables, with times that a load of one minute can meet.
fn quick_tables() -> Tables {
  var accepted = clinic_tables()
  for _, edit limits in accepted.categories["solid"].cycles { limits.min_hold_seconds = 18 }
  for _, edit limits in accepted.categories["hollow"].cycles {
    limits.min_hold_seconds = 21
    limits.min_drying_seconds = 30
  }

  accepted
}

fn Check.record(self, at: Moment) -> MachineTest {
  MachineTest {
    machine: MachineId(@machine.name),
    kind: TestKind(@kind.name),
    at,
    outcome: @outcome,
  }
}

pub fn recorded_use(usage: Usage) -> Use {
  Use {
    visit: VisitId("V{usage.visit}"),
    pack: PackId("{usage.pack}"),
    load: LoadId("L{usage.load}"),
    at: usage.at,
  }
}

pub fn write_records(history: History, needs: Needs, seed: u64) -> Text {
  var clinic = Records { tables: Tables { ..quick_tables(), machines: Map() } }
  clinic.tables.categories["hollow"].load_tests =
    history.policy.load_tests.map(kind => TestKind(kind.name))
  for machine in Sterilizer.all {
    var entry = Machine { tests: Map.of_pairs([("helix", 1), ("spore", 3)]) }
    for kind in Kind.all {
      entry.incubation_days[TestKind(kind.name)] =
        history.policy.waits[Int(machine)][Int(kind)] else continue
    }

    clinic.tables.machines[MachineId(machine.name)] = entry
  }

  for treatment in Treatment.all {
    var kit = Kit { needs: Map() }
    for tool in Tool.all {
      count = needs[Int(treatment)][Int(tool)]
      if count > 0 { kit.needs[InstrumentName(tool.name)] = count }
    }

    clinic.kits[KitId(treatment.name)] = kit
  }

  for step in history.steps {
    for check in step.checks { clinic.machine_tests.push(check.record(step.at)) }
  }

  for number, run in history.runs {
    load = LoadId("L{number}")
    clinic.loads[load] =
      run.batch.record(history.time_of(run.first_step), history.time_of(run.last_step))
    for item in run.batch.items {
      id = PackId("{clinic.packs.size}")
      clinic.packs[id] = item.record(load)
    }
  }

  clinic.uses = history.usages.map(recorded_use)
  shuffle(edit clinic.machine_tests, seed)
  json.encode(clinic)
}

// Mixes the machines, the kinds and any ties, but leaves each kind on each machine oldest first.
fn shuffle(edit tests: List<MachineTest>, seed: u64) {
  var rng = random.new(seed)
  rng.shuffle(edit tests)
  var newest_first =
    tests.sorted_by(run => run.at).reversed().group_by(run => (run.machine, run.kind))
  for edit run in tests {
    run = newest_first[(run.machine, run.kind)].pop() else panic("there's one for each row")
  }
}
