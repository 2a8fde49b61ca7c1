// Follows packs to the visits that they were used on.
import ./records { PackId, Records, Use }
import ./spellings
import ./tables { MachineId }

// Why a use can't be traced to its load, or might be missed by its pack.
pub type UseMistake =
  | unknown_load
  | unknown_machine(MachineId)
  | before_load_finished(Moment)
  | in_future
  | pack_misspelled(PackId)

pub spec fn has_bad_use(clinic: Records, now: Moment) -> Bool {
  opaque
  any use in clinic.uses {
    not is_traceable(use, clinic, now) or spellings.is_misspelled(use.pack, clinic.packs.keys())
  }
}

spec fn is_traceable(use: Use, clinic: Records, now: Moment) -> Bool {
  clinic.loads.get(use.load) is some(load)
    and clinic.tables.machines.has(load.machine)
    and load.finished <= use.at <= now
}

pub fn find_bad_use(clinic: Records, now: Moment) -> (Use, UseMistake)? {
  claim (result is not none) == has_bad_use(clinic, now)

  // Records with no uses needn't pay for the index.
  if clinic.uses.is_empty() { return none }
  listed = spellings.index(clinic.packs.keys())
  for use in clinic.uses {
    load = clinic.loads.get(use.load) else return (use, :unknown_load)
    if not clinic.tables.machines.has(load.machine) { return (use, :unknown_machine(load.machine)) }
    if use.at < load.finished { return (use, :before_load_finished(load.finished)) }
    if use.at > now { return (use, :in_future) }
    if listed.other_spelling(use.pack) is some(id) { return (use, :pack_misspelled(id)) }
  }

  none
}
