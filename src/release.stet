// Judges the packs. `assess` follows each one's chain of evidence, and gives it a status.
import ./cycles
import ./findings { Findings }
import ./holds { Doubts, Hold }
import ./incubation { Incubation }
import ./kits { Shortfall }
import ./load_tests
import ./machines
import ./records { KitId, Load, LoadId, Pack, PackId, Records, Use, VisitId }
import ./refusals { BadRecord }
import ./strips
import ./visits
import ./wrappings

// Each is in the order of the records. Ask a pack's findings for its `status()`.
pub data Assessment {
  at: Moment,
  holds: List<Hold>,
  packs: Map<PackId, Findings>,
  incomplete_kits: Map<KitId, Shortfall>,
  incubating: List<Incubation>,
  follow_ups: Map<VisitId, List<Use>>,
}

// The whole chain of evidence for one pack.
pub spec fn is_fit_for_use(id: PackId, pack: Pack, clinic: Records, now: Moment) -> Bool {
  opaque
  not pack.contents.is_empty()
    and pack.condition == :intact
    and pack.load is some(load_id)
    and clinic.loads.get(load_id) is some(load)
    and strips.has_good_strips(pack, load.strips, clinic.tables)
    and is_good_load(load, pack, clinic, now)
    and not visits.is_used_since(load, id, clinic.uses)
}

pub spec fn is_good_load(load: Load, pack: Pack, clinic: Records, now: Moment) -> Bool {
  opaque
  load.finished <= now
    and (every instrument, _ in pack.contents { cycles.is_suited(instrument, load, clinic.tables) })
    and wrappings.is_well_wrapped(pack, load, clinic.tables, now)
    and machines.is_tested(load, clinic.tables.machines, clinic.machine_tests)
    and load_tests.has_load_tests(pack, load, clinic.tables, clinic.machine_tests)
    and not holds.awaits_result(load, clinic.machine_tests, clinic.tables.machines, now)
    and not holds.is_held(load, clinic.machine_tests)
}

// Something on record counts against the pack. Evidence that's only missing never does.
pub spec fn is_spoiled(id: PackId, pack: Pack, clinic: Records, now: Moment) -> Bool {
  opaque
  pack.condition is :torn | :wet | :opened
    or pack.strips.any(strip => strip.outcome == :failed)
    or (pack.load is some(load_id)
      and clinic.loads.get(load_id) is some(load)
      and (load.strips.any(strip => strip.outcome == :failed)
        or is_bad_load(load, pack, clinic, now)
        or visits.is_used_since(load, id, clinic.uses)))
}

pub spec fn is_bad_load(load: Load, pack: Pack, clinic: Records, now: Moment) -> Bool {
  opaque
  holds.is_held(load, clinic.machine_tests)
    or (any instrument, _ in pack.contents { cycles.is_unsuited(instrument, load, clinic.tables) })
    or wrappings.is_badly_wrapped(pack, load, clinic.tables, now)
}

pub fn assess(clinic: Records, now: Moment) -> Assessment fails BadRecord {
  claim fails == refusals.has_bad_record(clinic, now)

  // Every pack has a status, and nothing else does.
  claim if succeeds {
    every id: PackId { result.packs.has(id) == clinic.packs.has(id) }
  }

  // A pack is released if and only if its evidence is complete and good.
  claim if succeeds {
    every id, pack in clinic.packs {
      result.packs.get(id) is some(found)
        and (found.status() == :released) == is_fit_for_use(id, pack, clinic, now)
    }
  }

  // A pack is due for reprocessing if and only if something is known against it. Any other pack
  // that isn't fit for use is waiting.
  claim if succeeds {
    every id, pack in clinic.packs {
      result.packs.get(id) is some(found)
        and (found.status() == :reprocess) == is_spoiled(id, pack, clinic, now)
        and (found.status() == :waiting)
          == not (is_spoiled(id, pack, clinic, now) or is_fit_for_use(id, pack, clinic, now))
    }
  }

  // Each failed test is listed, with how far it casts doubt.
  claim if succeeds { holds.are_exact(result.holds, clinic.machine_tests) }

  // No pack is released from a load that a listed hold covers, so the two never disagree.
  claim if succeeds {
    every id, pack in clinic.packs {
      if pack.load is some(load_id)
          and clinic.loads.get(load_id) is some(load)
          and result.holds.any(hold => hold.covers(load)) {
        result.packs.get(id) is some(found) and found.status() == :reprocess
      }
    }
  }

  // A kit is listed unless its released packs fill it.
  claim if succeeds {
    every id, kit in clinic.kits {
      result.incomplete_kits.has(id) == not kits.is_complete(id, kit, clinic.packs, result.packs)
    }
  }

  // Only the clinic's kits are listed, each with exactly what it lacks and its unreleased packs.
  claim if succeeds {
    every id, listed in result.incomplete_kits {
      clinic.kits.get(id) is some(kit)
        and kits.is_shortfall_of(listed, id, kit, clinic.packs, result.packs)
    }
  }

  // Just the incubating tests are listed as such, in the order of the records.
  claim if succeeds {
    result.incubating.map(listed => listed.run)
      == clinic.machine_tests.filter(run => incubation.incubates(run, clinic.tables.machines, now))
  }

  // A visit is listed if and only if it used a pack from a held load.
  claim if succeeds { visits.are_follow_ups(result.follow_ups, clinic) }

  // No use is lost for want of its load, and none from a load that a listed hold covers is left
  // out.
  claim if succeeds {
    every use in clinic.uses {
      clinic.loads.get(use.load) is some(load)
        and if result.holds.any(hold => hold.covers(load)) {
          result.follow_ups.get(use.visit) is some(listed) and listed.has(use)
        }
    }
  }

  refusals.refuse_bad_records(clinic, now)
  doubts = holds.find_doubts(clinic.machine_tests, clinic.tables.machines, now)
  uses_by_pack = visits.group_by_pack(clinic.uses)
  var packs = Map<PackId, Findings>()
  for id, pack in clinic.packs {
    packs[id] = check_pack(id, pack, clinic, doubts, uses_by_pack, now)
  }

  incomplete_kits = kits.find_incomplete(clinic, packs)
  incubating = incubation.find_incubating(clinic.machine_tests, clinic.tables.machines, now)
  follow_ups = visits.find_follow_ups(clinic, doubts.failed)
  Assessment { at: now, holds: doubts.failed, packs, incomplete_kits, incubating, follow_ups }
}

fn check_pack(
  id: PackId,
  pack: Pack,
  clinic: Records,
  doubts: Doubts,
  uses_by_pack: Map<PackId, List<Use>>,
  now: Moment,
) -> Findings {
  proved require visits.are_by_pack(uses_by_pack, clinic.uses)
  proved require holds.are_doubts_of(doubts, clinic.machine_tests, clinic.tables.machines, now)
  claim result.is_clear() == is_fit_for_use(id, pack, clinic, now)
  claim result.has_fault() == is_spoiled(id, pack, clinic, now)

  recorded_load = load_of(pack, clinic)
  var found = wrappings.check_condition(pack.condition)
  found.add(strips.check_strips(pack, recorded_load?.strips[..] else [], clinic.tables))
  if pack.contents.is_empty() { found.gaps.push(:no_contents) }
  if recorded_load is some(load) {
    found.add(check_load(load, pack, clinic, doubts, now))
    found.add(visits.check_uses(load, id, uses_by_pack))
  } else {
    found.gaps.push(if pack.load is some(load_id) { :unknown_load(load_id) } else { :no_load })
  }

  found
}

fn load_of(pack: Pack, clinic: Records) -> read Load? { clinic.loads.get(try pack.load) }

fn check_load(load: Load, pack: Pack, clinic: Records, doubts: Doubts, now: Moment) -> Findings {
  proved require holds.are_doubts_of(doubts, clinic.machine_tests, clinic.tables.machines, now)
  claim result.is_clear() == is_good_load(load, pack, clinic, now)
  claim result.has_fault() == is_bad_load(load, pack, clinic, now)

  var found = machines.check_machine(load, clinic.tables.machines, clinic.machine_tests, doubts)
  found.add(load_tests.check_load_tests(pack, load, clinic.tables, clinic.machine_tests))
  if load.finished > now { found.gaps.push(:load_unfinished(load.finished)) }
  found.add(cycles.check_cycle(pack.contents.keys(), load, clinic.tables))
  found.add(wrappings.check_wrapping(pack, load, clinic.tables, now))
  found
}
