import ./answers { findings_of }
import ./samples { good_pack, good_records, helix, january }

fn with_pack(pack: Pack) -> Records {
  Records { ..good_records(), packs: Map.of_pairs([("P1", pack)]) }
}

test "a pack with all of its evidence is released once its load has finished" {
  expect findings_of("P1", good_records(), january("05 09:44"))
    == Findings { gaps: [:load_unfinished(january("05 09:45"))] }
  expect findings_of("P1", good_records(), january("05 09:45")).status() == :released
}

test "a pack with no evidence waits" {
  expect findings_of("P1", with_pack(Pack {}))
    == Findings { gaps: [:wrapping_unchecked, :no_contents, :no_load] }
  expect findings_of("P1", with_pack(Pack { ..good_pack(), load: "L2" }))
    == Findings { gaps: [:unknown_load("L2")] }
}

test "a fault is found even if the load isn't recorded" {
  expect findings_of("P1", with_pack(Pack { condition: :torn })).status() == :reprocess
}

test "a later failure recalls a released pack, and a pass after that doesn't bring it back" {
  var clinic = good_records()
  clinic.machine_tests.push(helix("06 08:00", :failed))
  expect findings_of("P1", clinic).status() == :reprocess
  clinic.machine_tests.push(helix("06 08:30", :passed))
  expect findings_of("P1", clinic).status() == :reprocess
}

test "a pack waits for the result of the next test of its machine, which may recall it" {
  var clinic = good_records()
  unread = helix("06 08:00", :pending)
  clinic.machine_tests.push(unread)
  expect findings_of("P1", clinic) == Findings { gaps: [:test_pending(unread)] }
  clinic.machine_tests[1].outcome = :passed
  expect findings_of("P1", clinic).status() == :released
}

test "a failure with a mistyped machine or date is refused, since it would hold the wrong loads" {
  var clinic = good_records()
  clinic.machine_tests.push(MachineTest { ..helix("06 08:00", :failed), machine: "Ａ" })
  expect findings_of("P1", clinic) fails :test_on_unknown_machine(_)
  clinic.machine_tests[1] = helix("08 08:01", :failed)
  expect findings_of("P1", clinic, january("08 08:00")) fails :test_in_future(_)
  expect findings_of("P1", clinic, january("08 08:01")) succeeds
}

test "a pack for a kit that isn't listed is refused" {
  expect findings_of("P1", with_pack(Pack { ..good_pack(), kit: "exam" })) fails :unknown_kit(_, _)
}

test "an old pack waits if its wrapping, and so its shelf life, isn't known" {
  expect findings_of("P1", with_pack(Pack { ..good_pack(), wrapping: none }), january("31 08:00"))
    == Findings { gaps: [:no_wrapping] }
}

test "a pack that's entered again with a stray space doesn't get a second status" {
  var clinic = with_pack(Pack { ..good_pack(), condition: :torn })
  clinic.packs["P1 "] = good_pack()
  expect findings_of("P1", clinic) fails :listed_twice(_)
}

test "a failure can't be filed under a second spelling of its machine" {
  var clinic = good_records()
  clinic.tables.machines["Ａ"] = clinic.tables.machines["A"]
  clinic.machine_tests.push(MachineTest { ..helix("06 08:00", :failed), machine: "Ａ" })
  expect findings_of("P1", clinic) fails :listed_twice(_)
}
