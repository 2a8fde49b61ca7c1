// Checks that a pack's wrapping suited its cycle, and has kept it sterile since.
import ./findings { Findings }
import ./records { Condition, Load, Pack }
import ./tables { Tables }
import ./tokyo

pub fn check_condition(condition: Condition) -> Findings {
  match condition {
    :intact => Findings {}
    :torn | :wet | :opened => Findings { faults: [:wrapping_damaged(condition)] }
    :unchecked => Findings { gaps: [:wrapping_unchecked] }
  }
}

pub spec fn is_well_wrapped(pack: Pack, load: Load, accepted: Tables, now: Moment) -> Bool {
  pack.wrapping is some(name)
    and accepted.wrappings.get(name) is some(wrapping)
    and wrapping.cycles.has(load.cycle)
    and tokyo.day_of(now) < tokyo.day_of(load.started) + wrapping.shelf_days
}

// The wrapping is in the tables, and it didn't suit the cycle or its shelf life is over.
pub spec fn is_badly_wrapped(pack: Pack, load: Load, accepted: Tables, now: Moment) -> Bool {
  name = pack.wrapping else return false
  wrapping = accepted.wrappings.get(name) else return false
  not wrapping.cycles.has(load.cycle)
    or tokyo.day_of(now) >= tokyo.day_of(load.started) + wrapping.shelf_days
}

pub fn check_wrapping(pack: Pack, load: Load, accepted: Tables, now: Moment) -> Findings {
  claim result.is_clear() == is_well_wrapped(pack, load, accepted, now)
  claim result.has_fault() == is_badly_wrapped(pack, load, accepted, now)

  name = pack.wrapping else return Findings { gaps: [:no_wrapping] }
  wrapping = accepted.wrappings.get(name) else return Findings { gaps: [:unknown_wrapping(name)] }
  var found = Findings {}
  if not wrapping.cycles.has(load.cycle) { found.faults.push(:wrapping_unsuited(load.cycle, name)) }
  if tokyo.days_between(load.started, now) >= wrapping.shelf_days {
    found.faults.push(:expired(sterilized: load.started, shelf_days: wrapping.shelf_days))
  }

  found
}
