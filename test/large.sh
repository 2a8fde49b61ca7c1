#!/bin/sh
# Runs the built program, $PROGRAM, on a busy clinic's whole history. Each day, each of two machines
# has a test and five loads of ten packs. Machine A fails on the 15th of each month.
set -eu

years=${1:-1}

# With 1, the machines have a weekly spore test too, in that day's first load. The last pack of each
# load has an implant, and the other nine are used, three to a visit. With a second 1, the
# strips are on the loads and not the packs. Each day's fourth is unread, and its fifth failed.
write_history() { awk -v years="$years" -v traced="$1" -v on_loads="${2:-0}" '
function each_day(part,  year, month, day, date) {
  comma = ""
  for (year = 2027 - years; year < 2027; year++)
    for (month = 1; month <= 12; month++)
      for (day = 1; day <= 28; day++) {
        date = sprintf("%d-%02d-%02d", year, month, day)
        write(part, "A", date, day == 15 ? "failed" : "passed")
        write(part, "B", date, "passed")
      }
}

function strips(outcome) { return ",`strips`:[{`kind`:`type 4`,`outcome`:`" outcome "`}]" }

function write(part, machine, date, outcome,  hour, load, pack) {
  if (part == "tests")
    item("{`machine`:`" machine "`,`kind`:`helix`,`at`:`" date "T08:00:00+09:00`," \
      "`outcome`:`" outcome "`}")
  if (part == "tests" && traced && substr(date, 9) % 7 == 1)
    item("{`machine`:`" machine "`,`kind`:`spore`,`at`:`" date "T10:20:00+09:00`,`outcome`:`passed`}")
  if (part == "kits") item("`" machine date "`:{`needs`:{`mirror`:50}}")
  for (hour = 10; hour < 15; hour++) {
    load = machine date "/" hour
    if (part == "loads")
      item("`" load "`:{`machine`:`" machine "`,`cycle`:`B134`," \
        "`started`:`" date "T" hour ":00:00+09:00`,`finished`:`" date "T" hour ":45:00+09:00`," \
        "`readings`:{`lowest_celsius`:134,`highest_celsius`:135,`hold_seconds`:200}" \
        (on_loads ? strips(hour == 13 ? "pending" : hour == 14 ? "failed" : "passed") : "") "}")
    if (part == "packs")
      for (pack = 0; pack < 10; pack++)
        item("`" load "/" pack "`:{`contents`:{`mirror`:1" (traced && pack == 9 ? ",`screw`:1" : "") "}," \
          "`load`:`" load "`," \
          "`wrapping`:`pouch`,`condition`:`intact`,`kit`:`" machine date "`" \
          (on_loads ? "" : strips("passed")) "}")
    if (part == "uses")
      for (pack = 0; pack < 9; pack++)
        item("{`visit`:`V" load "/" pack % 3 "`,`pack`:`" load "/" pack "`,`load`:`" load "`," \
          "`at`:`" date "T16:00:00+09:00`}")
  }
}

function item(text) { line(comma text); comma = "," }
function line(text) { gsub(/`/, "\"", text); print text }

BEGIN {
  needs = traced ? "{`tests`:{`helix`:1,`spore`:10},`incubation_days`:{`spore`:3}}" \
    : "{`tests`:{`helix`:1}}"
  demands = "`strips`:[`type 4`]," \
    "`cycles`:{`B134`:{`min_celsius`:134,`max_celsius`:137,`min_hold_seconds`:180}}"
  line("{`tables`:{`machines`:{`A`:" needs ",`B`:" needs "},")
  line("`instruments`:{`mirror`:{`category`:`solid`},`screw`:{`category`:`implant`}},")
  line("`wrappings`:{`pouch`:{`cycles`:[`B134`],`shelf_days`:9999}},")
  line("`categories`:{`solid`:{" demands "},")
  line("`implant`:{" demands (traced ? ",`load_tests`:[`spore`]" : "") "}}},")
  line("`machine_tests`:["); each_day("tests")
  if (traced) item("{`machine`:`A`,`kind`:`spore`,`at`:`2027-01-07T10:20:00+09:00`,`outcome`:`pending`}")
  line("],`loads`:{"); each_day("loads")
  line("},`packs`:{"); each_day("packs")
  line("},`kits`:{"); each_day("kits")
  line("}")
  if (traced) { line(",`uses`:["); each_day("uses"); line("]") }
  line("}")
}'; }

write_history 0 > history.json
"$PROGRAM" history.json --at 2027-01-08T08:30:00+09:00 > out

# Each failure holds machine A's loads of the 14th and the 15th: 100 packs, in 2 kits.
months=$((years * 12))
grep -qxF "Released ($((months * 2700)))" out
grep -qxF "Waiting (0)" out
grep -qxF "Due for reprocessing ($((months * 100)))" out
grep -qxF "Incomplete kits ($((months * 2)))" out
grep -qxF "Failed machine tests ($months)" out

write_history 1 > traced.json
"$PROGRAM" traced.json --at 2027-01-08T08:30:00+09:00 > out

# A month has 280 loads, and so 2,520 uses. Ten loads are held, and seven others had a spore test.
grep -qxF "Released ($((months * 7)))" out
grep -qxF "Waiting ($((months * 263)))" out
grep -qxF "Due for reprocessing ($((months * 2530)))" out
grep -qxF "Incubating machine tests (1)" out
grep -qxF "Visits to follow up ($((months * 30)))" out

write_history 0 1 > strips.json
"$PROGRAM" strips.json --at 2027-01-08T08:30:00+09:00 > out

# A month has 56 days' work for a machine, and two of them are held.
grep -qxF "Released ($((months * 54 * 30)))" out
grep -qxF "Waiting ($((months * 54 * 10)))" out
grep -qxF "Due for reprocessing ($((months * (54 * 10 + 100))))" out

is_refused() {
  code=0
  "$PROGRAM" --at 2027-01-08T08:30:00+09:00 > out 2> err || code=$?
  test "$code" = 1
  grep -qF "$1" err
}

# A mistake near the end of all that is named: the last pack takes its neighbor's id. The line
# that's given is the next, which has the brace after its entry.
line=$(grep -n '^,"B2026-12-28/14/9"' history.json | cut -d: -f1)
sed 's|B2026-12-28/14/9|B2026-12-28/14/8|' history.json \
  | is_refused "\"packs.B2026-12-28/14/8, line $((line + 1))\": appears twice"

# The unread spore test becomes a failure, a minute after machine A's last pass.
sed 's|2027-01-07T10:20\(.*\)pending|2026-12-22T10:21\1failed|' traced.json \
  | is_refused "load A2026-12-22/10: one spore test failed at 2026-12-22 10:21"
