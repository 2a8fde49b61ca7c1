// Follows packs to the visits that they were used on.
import ./findings { Fault, Findings }
import ./holds { Hold }
import ./records { Load, LoadId, PackId, Records, Use, VisitId }
import ./spellings
import ./tables { MachineId }

// Why a use can't be traced to its load, or might be missed by its pack.
pub type UseMistake =
  | unknown_load
  | unknown_machine(MachineId)
  | before_load_finished(Moment)
  | in_future
  | pack_misspelled(PackId)
  | pack_in_later_load(LoadId)

// The pack was used at or after the start of this load.
pub spec fn is_used_since(load: Load, id: PackId, uses: [Use]) -> Bool {
  opaque
  any use in uses { use.pack == id and load.started <= use.at }
}

pub spec fn are_by_pack(by_pack: Map<PackId, List<Use>>, uses: [Use]) -> Bool {
  opaque
  every id: PackId {
    every load: Load {
      check_uses(load, id, by_pack).has_fault() == is_used_since(load, id, uses)
    }
  }
}

pub fn group_by_pack(uses: [Use]) -> Map<PackId, List<Use>> {
  claim are_by_pack(result, uses)

  uses.group_by(use => use.pack)
}

pub fn check_uses(load: Load, id: PackId, by_pack: Map<PackId, List<Use>>) -> Findings {
  claim result.gaps.is_empty()

  own = by_pack.get(id) else return Findings {}
  Findings { faults: own.filter(use => use.at >= load.started).map(use => Fault.used(use)) }
}

pub spec fn is_from_held_load(use: Use, clinic: Records) -> Bool {
  opaque
  clinic.loads.get(use.load) is some(load) and holds.is_held(load, clinic.machine_tests)
}

// Just the visits that used a pack from a held load are listed, each with just those uses, in the
// order of the records.
pub spec fn are_follow_ups(listed: Map<VisitId, List<Use>>, clinic: Records) -> Bool {
  opaque
  (every visit: VisitId {
    listed.has(visit)
      == any use in clinic.uses { use.visit == visit and is_from_held_load(use, clinic) }
  })
    and every visit, uses in listed {
      uses == clinic.uses
        .filter(use => is_from_held_load(use, clinic))
        .filter(use => use.visit == visit)
    }
}

// A visit is placed by its first use that needs following up.
pub fn find_follow_ups(clinic: Records, failed: [Hold]) -> Map<VisitId, List<Use>> {
  proved require every load: Load {
    failed.any(hold => hold.covers(load)) == holds.is_held(load, clinic.machine_tests)
  }

  claim are_follow_ups(result, clinic)

  held = clinic.uses.filter(use => is_covered(use, clinic, failed))
  prove held == clinic.uses.filter(use => is_from_held_load(use, clinic))
  held.group_by(use => use.visit)
}

fn is_covered(use: Use, clinic: Records, failed: [Hold]) -> Bool {
  load = clinic.loads.get(use.load) else return false
  failed.any(hold => hold.covers(load))
}

pub spec fn has_bad_use(clinic: Records, now: Moment) -> Bool {
  opaque
  any use in clinic.uses {
    not is_traceable(use, clinic, now)
      or spellings.is_misspelled(use.pack, clinic.packs.keys())
      or is_contradicted(use, clinic)
  }
}

spec fn is_traceable(use: Use, clinic: Records, now: Moment) -> Bool {
  clinic.loads.get(use.load) is some(load)
    and clinic.tables.machines.has(load.machine)
    and load.finished <= use.at <= now
}

// `packs` has the pack in another load, which started no earlier than the use's own, and had
// finished by the time of the use.
spec fn is_contradicted(use: Use, clinic: Records) -> Bool {
  clinic.loads.get(use.load) is some(own)
    and clinic.packs.get(use.pack) is some(pack)
    and pack.load is some(other_id)
    and other_id != use.load
    and clinic.loads.get(other_id) is some(other)
    and own.started <= other.started
    and other.finished <= use.at
}

pub fn find_bad_use(clinic: Records, now: Moment) -> (Use, UseMistake)? {
  claim (result is not none) == has_bad_use(clinic, now)

  // Records with no uses needn't pay for the index.
  if clinic.uses.is_empty() { return none }
  listed = spellings.index(clinic.packs.keys())
  for use in clinic.uses {
    load = clinic.loads.get(use.load) else return (use, :unknown_load)
    if not clinic.tables.machines.has(load.machine) { return (use, :unknown_machine(load.machine)) }
    if use.at < load.finished { return (use, :before_load_finished(load.finished)) }
    if use.at > now { return (use, :in_future) }
    if listed.other_spelling(use.pack) is some(id) { return (use, :pack_misspelled(id)) }
    if find_later_load(use, load, clinic) is some(id) { return (use, :pack_in_later_load(id)) }
  }

  none
}

fn find_later_load(use: Use, own: Load, clinic: Records) -> LoadId? {
  pack = try clinic.packs.get(use.pack)
  id = try pack.load
  if id == use.load { return none }
  other = try clinic.loads.get(id)
  if other.started >= own.started and other.finished <= use.at { id } else { none }
}
