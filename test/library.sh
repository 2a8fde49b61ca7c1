#!/bin/sh
# Adds the library to another project, which does each thing that README.md offers a caller.
set -eu

project=$(cd "$(dirname "$0")/.." && pwd)

stet new user tool empty > /dev/null
cd user
stet add "$project" clinic/pack_release

cp "$project/examples/morning.json" src/
cat > src/main.stet <<'END'
import time
import clinic/pack_release {
  Category, CycleLimits, Fault, Gap, Instrument, Kit, Load, Machine, MachineTest, Pack, PackId,
  Readings, Records, Strip, Tables, Wrapping,
}

const morning: Str = embed "morning.json"

fn ready_packs(source: Str, now: Moment) -> List<PackId> {
  assessment = pack_release.assess(pack_release.from_json(source), now)
  assessment.packs.filter((_, found) => found.status() == :released).keys()
}

// One pack, whose strip hasn't been read and whose machine has failed.
fn built_by_hand(at: Moment) -> Records {
  limits = CycleLimits { min_celsius: 134, max_celsius: 137, min_hold_seconds: 180 }
  solid = Category { cycles: Map.of_pairs([("B134", limits)]), strips: ["type 4"] }
  var clinic = Records {
    tables: Tables {
      machines: Map.of_pairs([("A", Machine { tests: Map.of_pairs([("helix", 1)]) })]),
      instruments: Map.of_pairs([("mirror", Instrument { category: "solid" })]),
      categories: Map.of_pairs([("solid", solid)]),
      wrappings: Map.of_pairs([("pouch", Wrapping { cycles: ["B134"], shelf_days: 14 })]),
    },
    machine_tests: [MachineTest { machine: "A", kind: "helix", at, outcome: :failed }],
  }

  readings = Readings { hold_seconds: 200 }
  started = at - 45m
  clinic.loads["L1"] = Load { machine: "A", cycle: "B134", started, finished: at, readings }
  clinic.kits["exam"] = Kit { needs: Map.of_pairs([("mirror", 1)]) }
  clinic.packs["P1"] = Pack { load: "L1", strips: [Strip { kind: "type 4" }], kit: "exam" }
  clinic
}

fn main() {
  now = time.parse("2027-01-08T08:30:00+09:00") else panic("that's a time")
  for id in ready_packs(morning, now) { Console.print("ready: {id}") }

  assessment = pack_release.assess(built_by_hand(now), now)
  found = assessment.packs["P1"]
  fault: Fault = found.faults[0]
  if fault is :held(hold) { Console.print("held by: {hold.cause.kind}") }
  gap: Gap = found.gaps[1]
  if gap is :strip_pending(kind) { Console.print("waits for: {kind}") }
  Console.print("lacks: {assessment.incomplete_kits["exam"].lacks["mirror"]}")
  Console.print(pack_release.render(assessment).lines()[0])
  _ = pack_release.assess(built_by_hand(now), now - 1m) catch e {
    Console.print(pack_release.describe_bad_record(e))
  }
}
END

stet run src/main.stet > out
diff - out <<'END'
ready: P-101
held by: helix
waits for: type 4
lacks: 1
Instrument packs at 2027-01-08 08:30, Tokyo time
helix test of machine A at 2027-01-08 08:30: that's after the time of this report
END
