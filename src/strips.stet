// Checks the indicator strips of a pack, and those of its load.
import ./findings { Findings, Gap }
import ./records { Pack, Strip }
import ./tables { StripKind, Tables }

// Each kind that's needed is there, and all have passed. The pack's own may be unread if its load
// has that kind.
pub spec fn has_good_strips(pack: Pack, load_strips: [Strip], accepted: Tables) -> Bool {
  opaque
  has_needed_strips(pack, load_strips, accepted)
    and load_strips.all(strip => strip.outcome == :passed)
    and every own in pack.strips {
      own.outcome == :passed
        or (own.outcome == :pending and any strip in load_strips { strip.kind == own.kind })
    }
}

spec fn has_needed_strips(pack: Pack, load_strips: [Strip], accepted: Tables) -> Bool {
  every instrument, _ in pack.contents {
    if accepted.instruments.get(instrument) is some(entry)
        and accepted.categories.get(entry.category) is some(category) {
      every kind in category.strips {
        (any strip in pack.strips { strip.kind == kind })
          or any strip in load_strips { strip.kind == kind }
      }
    }
  }
}

pub fn check_strips(pack: Pack, load_strips: [Strip], accepted: Tables) -> Findings {
  claim result.is_clear() == has_good_strips(pack, load_strips, accepted)
  claim result.has_fault()
    == (pack.strips.any(strip => strip.outcome == :failed)
      or load_strips.any(strip => strip.outcome == :failed))

  missing = missing_kinds(pack, load_strips, accepted)
  var found = Findings { gaps: missing.map(kind => Gap.no_strip(kind)) }
  found.add(check_results(pack.strips.filter(own => not is_replaced(own, load_strips)), :pack))
  found.add(check_results(load_strips, :load))
  found
}

// What a strip is recorded on.
type Owner = pack | load

fn check_results(strips: [Strip], owner: Owner) -> Findings {
  claim result.is_clear() == strips.all(strip => strip.outcome == :passed)
  claim result.has_fault() == strips.any(strip => strip.outcome == :failed)

  var found = Findings {}
  for strip in strips {
    match (strip.outcome, owner) {
      (:passed, _) => {}
      (:failed, :pack) => found.faults.push(:strip_failed(strip.kind))
      (:failed, :load) => found.faults.push(:load_strip_failed(strip.kind))
      (:pending, :pack) => found.gaps.push(:strip_pending(strip.kind))
      (:pending, :load) => found.gaps.push(:load_strip_pending(strip.kind))
    }
  }

  found
}

// A load's strip takes the place of a pack's own of that kind. But only a failure replaces a
// failure, since a pack with a failed strip must always be reprocessed.
fn is_replaced(own: Strip, load_strips: [Strip]) -> Bool {
  load_strips.any(
    strip => strip.kind == own.kind and (own.outcome != :failed or strip.outcome == :failed)
  )
}

fn missing_kinds(pack: Pack, load_strips: [Strip], accepted: Tables) -> List<StripKind> {
  claim result.is_empty() == has_needed_strips(pack, load_strips, accepted)

  var missing = List<StripKind>()
  for instrument, _ in pack.contents {
    // An instrument that isn't in the tables is reported by the check of its cycle.
    category = accepted.category_of(instrument) else continue
    for kind in category.strips {
      if not (has_kind(pack.strips, kind) or has_kind(load_strips, kind)) {
        missing.push_unique(kind)
      }
    }
  }

  missing
}

fn has_kind(strips: [Strip], kind: StripKind) -> Bool { strips.any(strip => strip.kind == kind) }
