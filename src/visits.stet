// Follows packs to the visits that they were used on.
import ./findings { Fault, Findings }
import ./holds { Hold }
import ./records { Load, PackId, Records, Use, VisitId }

// The pack was used at or after the start of this load.
pub spec fn is_used_since(load: Load, id: PackId, uses: [Use]) -> Bool {
  opaque
  any use in uses { use.pack == id and load.started <= use.at }
}

pub spec fn are_by_pack(by_pack: Map<PackId, List<Use>>, uses: [Use]) -> Bool {
  opaque
  every id: PackId {
    every load: Load {
      check_uses(load, id, by_pack).has_fault() == is_used_since(load, id, uses)
    }
  }
}

pub fn group_by_pack(uses: [Use]) -> Map<PackId, List<Use>> {
  claim are_by_pack(result, uses)

  uses.group_by(use => use.pack)
}

pub fn check_uses(load: Load, id: PackId, by_pack: Map<PackId, List<Use>>) -> Findings {
  claim result.gaps.is_empty()

  own = by_pack.get(id) else return Findings {}
  Findings { faults: own.filter(use => use.at >= load.started).map(use => Fault.used(use)) }
}

pub spec fn is_from_held_load(use: Use, clinic: Records) -> Bool {
  opaque
  clinic.loads.get(use.load) is some(load) and holds.is_held(load, clinic.machine_tests)
}

// Just the visits that used a pack from a held load are listed, each with just those uses, in the
// order of the records.
pub spec fn are_follow_ups(listed: Map<VisitId, List<Use>>, clinic: Records) -> Bool {
  opaque
  (every visit: VisitId {
    listed.has(visit)
      == any use in clinic.uses { use.visit == visit and is_from_held_load(use, clinic) }
  })
    and every visit, uses in listed {
      uses == clinic.uses
        .filter(use => is_from_held_load(use, clinic))
        .filter(use => use.visit == visit)
    }
}

// A visit is placed by its first use that needs following up.
pub fn find_follow_ups(clinic: Records, failed: [Hold]) -> Map<VisitId, List<Use>> {
  proved require every load: Load {
    failed.any(hold => hold.covers(load)) == holds.is_held(load, clinic.machine_tests)
  }

  claim are_follow_ups(result, clinic)

  held = clinic.uses.filter(use => is_covered(use, clinic, failed))
  prove held == clinic.uses.filter(use => is_from_held_load(use, clinic))
  held.group_by(use => use.visit)
}

fn is_covered(use: Use, clinic: Records, failed: [Hold]) -> Bool {
  load = clinic.loads.get(use.load) else return false
  failed.any(hold => hold.covers(load))
}
