#!/bin/sh
# Runs the built program, $PROGRAM, on a busy clinic's whole history. Each day, each of two machines
# has a test and five loads of ten packs. Machine A fails on the 15th of each month.
set -eu

years=${1:-1}

awk -v years="$years" '
function each_day(part,  year, month, day, date) {
  comma = ""
  for (year = 2027 - years; year < 2027; year++)
    for (month = 1; month <= 12; month++)
      for (day = 1; day <= 28; day++) {
        date = sprintf("%d-%02d-%02d", year, month, day)
        write(part, "A", date, day == 15 ? "failed" : "passed")
        write(part, "B", date, "passed")
      }
}

function write(part, machine, date, outcome,  hour, load, pack) {
  if (part == "tests")
    item("{`machine`:`" machine "`,`kind`:`helix`,`at`:`" date "T08:00:00+09:00`," \
      "`outcome`:`" outcome "`}")
  if (part == "kits") item("`" machine date "`:{`needs`:{`mirror`:50}}")
  for (hour = 10; hour < 15; hour++) {
    load = machine date "/" hour
    if (part == "loads")
      item("`" load "`:{`machine`:`" machine "`,`cycle`:`B134`," \
        "`started`:`" date "T" hour ":00:00+09:00`,`finished`:`" date "T" hour ":45:00+09:00`," \
        "`readings`:{`lowest_celsius`:134,`highest_celsius`:135,`hold_seconds`:200}}")
    if (part == "packs")
      for (pack = 0; pack < 10; pack++)
        item("`" load "/" pack "`:{`contents`:{`mirror`:1},`load`:`" load "`," \
          "`wrapping`:`pouch`,`condition`:`intact`,`kit`:`" machine date "`," \
          "`strips`:[{`kind`:`type 4`,`outcome`:`passed`}]}")
  }
}

function item(text) { line(comma text); comma = "," }
function line(text) { gsub(/`/, "\"", text); print text }

BEGIN {
  line("{`tables`:{`machines`:{`A`:{`tests`:{`helix`:1}},`B`:{`tests`:{`helix`:1}}},")
  line("`instruments`:{`mirror`:{`category`:`solid`}},")
  line("`wrappings`:{`pouch`:{`cycles`:[`B134`],`shelf_days`:9999}},")
  line("`categories`:{`solid`:{`strips`:[`type 4`],")
  line("`cycles`:{`B134`:{`min_celsius`:134,`max_celsius`:137,`min_hold_seconds`:180}}}}},")
  line("`machine_tests`:["); each_day("tests")
  line("],`loads`:{"); each_day("loads")
  line("},`packs`:{"); each_day("packs")
  line("},`kits`:{"); each_day("kits")
  line("}}")
}' > history.json

"$PROGRAM" history.json --at 2027-01-08T08:30:00+09:00 > out

# Each failure holds machine A's loads of the 14th and the 15th: 100 packs, in 2 kits.
months=$((years * 12))
grep -qxF "Released ($((months * 2700)))" out
grep -qxF "Waiting (0)" out
grep -qxF "Due for reprocessing ($((months * 100)))" out
grep -qxF "Incomplete kits ($((months * 2)))" out
grep -qxF "Failed machine tests ($months)" out
