#!/bin/sh
# Adds the library to another project, which does each thing that README.md offers a caller.
set -eu

project=$(cd "$(dirname "$0")/.." && pwd)

stet new user tool empty > /dev/null
cd user
stet add "$project" clinic/pack_release

cp "$project/examples/morning.json" "$project/examples/spores.json" src/
cat > src/main.stet <<'END'
import time
import clinic/pack_release {
  Category, CycleLimits, Fault, Gap, Incubation, IncubationDays, Instrument, Kit, Load, Machine,
  MachineTest, Pack, PackId, Readings, Records, Strip, Tables, Use, Wrapping,
}

const morning: Str = embed "morning.json"
const spores: Str = embed "spores.json"

fn ready_packs(source: Str, now: Moment) -> List<PackId> {
  assessment = pack_release.assess(pack_release.from_json(source), now)
  assessment.packs.filter((_, found) => found.status() == :released).keys()
}

// One pack, whose strip hasn't been read and whose machine has failed.
fn built_by_hand(at: Moment) -> Records {
  limits = CycleLimits { min_celsius: 134, max_celsius: 137, min_hold_seconds: 180 }
  solid = Category { cycles: Map.of_pairs([("B134", limits)]), strips: ["type 4"] }
  var clinic = Records {
    tables: Tables {
      machines: Map.of_pairs([("A", Machine { tests: Map.of_pairs([("helix", 1)]) })]),
      instruments: Map.of_pairs([("mirror", Instrument { category: "solid" })]),
      categories: Map.of_pairs([("solid", solid)]),
      wrappings: Map.of_pairs([("pouch", Wrapping { cycles: ["B134"], shelf_days: 14 })]),
    },
    machine_tests: [MachineTest { machine: "A", kind: "helix", at, outcome: :failed }],
  }

  readings = Readings { hold_seconds: 200 }
  started = at - 45m
  clinic.loads["L1"] = Load { machine: "A", cycle: "B134", started, finished: at, readings }
  clinic.kits["exam"] = Kit { needs: Map.of_pairs([("mirror", 1)]) }
  clinic.packs["P1"] = Pack { load: "L1", strips: [Strip { kind: "type 4" }], kit: "exam" }
  clinic
}

fn print_both_lists(now: Moment) {
  assessment = pack_release.assess(pack_release.from_json(spores), now)
  first: Incubation = assessment.incubating[0]
  Console.print("incubating: {first.run.kind}, until {first.due}")
  for visit, uses in assessment.follow_ups { Console.print("follow up: {visit}, {uses[0].pack}") }
}

fn print_refusal(clinic: Records, now: Moment) {
  _ = pack_release.assess(clinic, now) catch e {
    Console.print(pack_release.describe_bad_record(e))
  }
}

fn main() {
  now = time.parse("2027-01-08T08:30:00+09:00") else panic("that's a time")
  for id in ready_packs(morning, now) { Console.print("ready: {id}") }

  assessment = pack_release.assess(built_by_hand(now), now)
  found = assessment.packs["P1"]
  fault: Fault = found.faults[0]
  if fault is :held(hold) { Console.print("held by: {hold.cause.kind}") }
  gap: Gap = found.gaps[1]
  if gap is :strip_pending(kind) { Console.print("waits for: {kind}") }
  Console.print("lacks: {assessment.incomplete_kits["exam"].lacks["mirror"]}")
  Console.print(pack_release.render(assessment).lines()[0])
  print_refusal(built_by_hand(now), now - 1m)

  print_both_lists(now)
  var clinic = built_by_hand(now)
  clinic.uses.push(Use { visit: "V-1", pack: "P1", load: "L2", at: now })
  print_refusal(clinic, now)
  clinic.tables.machines["A"].incubation_days["spore"] = 3
  print_refusal(clinic, now)
  Console.print("incubation days: {[0, 1, 30, 31].filter_map(days => IncubationDays.of(days))}")
}
END

stet run src/main.stet > out
diff - out <<'END'
ready: P-101
held by: helix
waits for: type 4
lacks: 1
Instrument packs at 2027-01-08 08:30, Tokyo time
helix test of machine A at 2027-01-08 08:30: that's after the time of this report
incubating: spore, until 2027-01-09
follow up: V-2, P-090
pack P1 on visit V-1: load L2 has no record
machine A: spore has incubation days, but isn't in its tests
incubation days: [1, 30]
END
