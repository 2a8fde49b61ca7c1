#!/bin/sh
# Adds the library to another project, which reads the example and lists the packs that are ready.
set -eu

project=$(cd "$(dirname "$0")/.." && pwd)

stet new user tool empty > /dev/null
cd user
stet add "$project" clinic/pack_release

cp "$project/examples/morning.json" src/
cat > src/main.stet <<'END'
import time
import clinic/pack_release { PackId }

const morning: Str = embed "morning.json"

fn ready_packs(source: Str, now: Moment) -> List<PackId> {
  assessment = pack_release.assess(pack_release.from_json(source), now)
  assessment.packs.filter((_, found) => found.status() == :released).keys()
}

fn main() {
  now = time.parse("2027-01-08T08:30:00+09:00") else panic("that's a time")
  for id in ready_packs(morning, now) { Console.print("{id}") }
}
END

stet run src/main.stet > out
test "$(cat out)" = P-101
