import ./release
import ./samples { good_pack, good_records, january }

// Each pack has two mirrors and a handpiece. Two of the exam kit's are released, and one is
// waiting.
fn incomplete_with(needs: [(InstrumentName, Count)]) -> Map<KitId, Shortfall> {
  var clinic = good_records()
  clinic.kits["exam"] = Kit { needs: Map.of_pairs(needs) }
  clinic.kits["filling"] = Kit { needs: Map.of_pairs([("handpiece", 1)]) }
  clinic.packs["P2"] = Pack { ..good_pack(), kit: "exam" }
  clinic.packs["P3"] = Pack { ..good_pack(), kit: "exam" }
  clinic.packs["P4"] = Pack { ..good_pack(), kit: "exam", condition: :unchecked }
  clinic.packs["P5"] = Pack { ..good_pack(), kit: "filling" }
  release.assess(clinic, january("08 08:00")).incomplete_kits
}

test "a kit is complete if its released packs add up, even while a spare one waits" {
  expect incomplete_with([("mirror", 4), ("handpiece", 1)]).is_empty()
}

test "a pack that's waiting, in another kit or in no kit doesn't count" {
  expect incomplete_with([("mirror", 5), ("handpiece", 2), ("probe", 3)]) == Map.of_pairs([
    ("exam", Shortfall { lacks: Map.of_pairs([("mirror", 1), ("probe", 3)]), unreleased: ["P4"] }),
  ])
}
