// Checks the indicator strips of a pack.
import ./findings { Findings, Gap }
import ./records { Pack, Strip }
import ./tables { StripKind, Tables }

pub spec fn has_needed_strips(pack: Pack, accepted: Tables) -> Bool {
  every instrument, _ in pack.contents {
    if accepted.instruments.get(instrument) is some(entry)
        and accepted.categories.get(entry.category) is some(category) {
      every kind in category.strips {
        any strip in pack.strips { strip.kind == kind }
      }
    }
  }
}

pub fn check_strips(pack: Pack, accepted: Tables) -> Findings {
  claim result.is_clear()
    == (has_needed_strips(pack, accepted) and pack.strips.all(strip => strip.outcome == :passed))
  claim result.has_fault() == pack.strips.any(strip => strip.outcome == :failed)

  var found = Findings { gaps: missing_kinds(pack, accepted).map(kind => Gap.no_strip(kind)) }
  for strip in pack.strips {
    match strip.outcome {
      :passed => {}
      :failed => found.faults.push(:strip_failed(strip.kind))
      :pending => found.gaps.push(:strip_pending(strip.kind))
    }
  }

  found
}

fn missing_kinds(pack: Pack, accepted: Tables) -> List<StripKind> {
  claim result.is_empty() == has_needed_strips(pack, accepted)

  var missing = List<StripKind>()
  for instrument, _ in pack.contents {
    // An instrument that isn't in the tables is reported by the check of its cycle.
    category = accepted.category_of(instrument) else continue
    for kind in category.strips {
      if not pack.strips.any(strip => strip.kind == kind) { missing.push_unique(kind) }
    }
  }

  missing
}
