import ./answers { report_on }
import ./records { Load, Outcome, Records }
import ./samples {
  clinic_tables, edit_example, empty_shelf_example, good_pack, load_at, mirror_pack, use_of,
}

fn check_with(strips: [Strip], load_strips: [Strip] = []) -> Findings {
  check_strips(Pack { ..good_pack(), strips }, load_strips, clinic_tables())
}

test "a pack needs each kind of strip that any of its instruments needs" {
  expect check_with(good_pack().strips).is_clear()
  expect check_with([]) == Findings { gaps: [:no_strip("type 4"), :no_strip("type 5")] }
  expect check_with([Strip { kind: "type 4", outcome: :passed }])
    == Findings { gaps: [:no_strip("type 5")] }
}

test "a failed or unread strip counts, even beside a pass, and even if it wasn't needed" {
  kind = StripKind(each("type 5", "spare"))
  passes = good_pack().strips
  expect check_with(passes + [Strip { kind, outcome: :failed }])
    == Findings { faults: [:strip_failed(kind)] }
  expect check_with(passes + [Strip { kind }]) == Findings { gaps: [:strip_pending(kind)] }
}

fn type_4(outcome: Outcome) -> Strip { Strip { kind: "type 4", outcome } }

// The findings for a pack with a good type 5 strip, given its own type 4 strips and its load's.
fn check_type_4(own: List<Outcome>, in_load: List<Outcome>) -> Findings {
  check_with(own.map(type_4) + [Strip { kind: "type 5", outcome: :passed }], in_load.map(type_4))
}

test "a load's result replaces a pack's own, whether that's missing, unread or passed" {
  own = each<List<Outcome>>([], [:pending], [:passed], [:passed, :pending])
  expect check_type_4(own, [:passed]).is_clear()
  expect check_type_4(own, [:failed]) == Findings { faults: [:load_strip_failed("type 4")] }
  expect check_type_4(own, [:pending]) == Findings { gaps: [:load_strip_pending("type 4")] }
}

test "a pack's own failed strip has it reprocessed, whatever its load's shows" {
  expect check_type_4([:failed], [:passed]) == Findings { faults: [:strip_failed("type 4")] }
  expect check_type_4([:failed], [:pending])
    == Findings { faults: [:strip_failed("type 4")], gaps: [:load_strip_pending("type 4")] }
  expect check_type_4([:failed], [:failed]) == Findings { faults: [:load_strip_failed("type 4")] }
}

test "if a load lists a kind twice, both count" {
  expect check_type_4([], [:passed, :passed]).is_clear()
  expect check_type_4([], [:failed, :passed]) == Findings { faults: [:load_strip_failed("type 4")] }
  expect check_type_4([], [:passed, :pending]) == Findings { gaps: [:load_strip_pending("type 4")] }
  expect check_type_4([], [:pending, :failed])
    == Findings { faults: [:load_strip_failed("type 4")], gaps: [:load_strip_pending("type 4")] }
}

test "a load's failed or unread strip counts, even if it wasn't needed" {
  passes = good_pack().strips
  expect check_with(passes, [Strip { kind: "spare", outcome: :failed }])
    == Findings { faults: [:load_strip_failed("spare")] }
  expect check_with(passes, [Strip { kind: "spare" }])
    == Findings { gaps: [:load_strip_pending("spare")] }
}

test "a kind that the load doesn't list is judged from the pack's own strips" {
  expect check_with([], [type_4(:passed)]) == Findings { gaps: [:no_strip("type 5")] }
  expect check_with([Strip { kind: "type 5" }], [type_4(:passed)])
    == Findings { gaps: [:strip_pending("type 5")] }
  expect check_with([Strip { kind: "type 5", outcome: :failed }], [type_4(:failed)])
    == Findings { faults: [:strip_failed("type 5"), :load_strip_failed("type 4")] }
}

// The example without its kits, and with these strips in load A-41. P-101 has no strip of its own,
// and P-103's is unread. Load A-42 ran next, and has P-105, which has no strip either.
fn with_load_strips(listed: Str) -> Records {
  source = edit_example(`"A-41": {`, `"A-41": { "strips": [` + listed + "],")
  var clinic = records.from_json(source)
  clinic.kits.clear()
  for _, edit pack in clinic.packs { pack.kit = none }
  clinic.packs["P-101"].strips.clear()
  clinic.packs["P-105"] = Pack { ..clinic.packs["P-101"], load: "A-42" }
  clinic.loads["A-42"] = load_at("07 14:30")
  clinic
}

test "a load's passed strip releases its own packs, and no others" {
  expect report_on(with_load_strips(`{ "kind": "type 4", "outcome": "passed" }`)).contains("""
    Released (2)
      P-101
      P-103

    Waiting (1)
      P-105
        - no type 4 strip is recorded

    """)
}

test "a load's strip with no outcome makes its packs wait" {
  var clinic = with_load_strips(`{ "kind": "type 4" }`)
  clinic.loads["A-42"].strips = [type_4(:passed)]
  expect report_on(clinic).contains("""
    Released (1)
      P-105

    Waiting (2)
      P-101
        - no result yet for the load's type 4 strip
      P-103
        - no result yet for the load's type 4 strip

    Due for reprocessing (2)
      P-102
        - the holding time was 200 s, but handpiece needs at least 210 s
        - no result yet for the load's type 4 strip
    """)
}

test "a load's failed strip holds no other load, and lists no visit" {
  var clinic = with_load_strips(`{ "kind": "type 4", "outcome": "failed" }`)
  clinic.loads["A-41"].readings.hold_seconds = 210
  clinic.loads["A-42"].strips = [type_4(:passed)]
  clinic.uses = [use_of("V-1", "P-089", "A-41", "07 15:00")]
  expect report_on(clinic) == """
    Instrument packs at 2027-01-08 08:30, Tokyo time

    Released (1)
      P-105

    Waiting (0)

    Due for reprocessing (4)
      P-101
        - the load's type 4 strip failed
      P-102
        - the load's type 4 strip failed
      P-103
        - the load's type 4 strip failed
      P-104
        - held by the failed helix test of machine B at 2027-01-08 08:00

    Incomplete kits (0)

    Failed machine tests (1)
      helix test of machine B at 2027-01-08 08:00
        - holds every load since the pass at 2027-01-07 08:00, until that test passes again

    """
}

test "the report gives a pack's failed strip beside its load's, unless both are failures of one kind" {
  var clinic = empty_shelf_example()
  clinic.loads["A-41"].strips = [type_4(:passed)]
  clinic.loads["A-42"] = Load { ..load_at("07 14:00"), strips: [type_4(:pending)] }
  clinic.loads["A-43"] = Load { ..load_at("07 15:00"), strips: [type_4(:failed), type_4(:failed)] }
  clinic.packs["S-1"] = Pack { ..mirror_pack(), load: "A-41", strips: [type_4(:failed)] }
  clinic.packs["S-2"] = Pack { ..mirror_pack(), load: "A-42", strips: [type_4(:failed)] }
  clinic.packs["S-3"] = Pack { ..mirror_pack(), load: "A-43", strips: [type_4(:failed)] }
  clinic.packs["S-4"] = Pack {
    ..mirror_pack(),
    load: "A-43",
    strips: [Strip { kind: "type 5" }, Strip { kind: "type 6", outcome: :failed }],
  }

  expect report_on(clinic) == """
    Instrument packs at 2027-01-08 08:30, Tokyo time

    Released (0)

    Waiting (0)

    Due for reprocessing (4)
      S-1
        - the type 4 strip failed
      S-2
        - the type 4 strip failed
        - no result yet for the load's type 4 strip
      S-3
        - the load's type 4 strip failed
        - the load's type 4 strip failed
      S-4
        - the type 6 strip failed
        - the load's type 4 strip failed
        - the load's type 4 strip failed
        - no result yet for the type 5 strip

    Incomplete kits (0)

    Failed machine tests (0)

    """
}
