// Finds the treatment kits that released packs don't fill.
import ./findings { Findings }
import ./records { Count, Kit, KitId, Pack, PackId, Records }
import ./tables { InstrumentName }

// How many of each instrument a kit lacks, and which of its packs can't be used.
pub data Shortfall { lacks: Map<InstrumentName, Count>, unreleased: List<PackId> }

// How many of an instrument are in a kit's released packs.
pub spec fn supplied(
  kit: KitId,
  instrument: InstrumentName,
  packs: Map<PackId, Pack>,
  checked: Map<PackId, Findings>,
) -> Int {
  packs.entry_list().sum(entry => {
    is_released = checked.get(entry.key) is some(found) and found.status() == :released
    if entry.value.kit == kit and is_released {
      entry.value.contents.get(instrument) else 0
    } else {
      0
    }
  })
}

pub spec fn is_complete(
  id: KitId,
  kit: Kit,
  packs: Map<PackId, Pack>,
  checked: Map<PackId, Findings>,
) -> Bool {
  opaque
  every instrument, needed in kit.needs { supplied(id, instrument, packs, checked) >= needed }
}

// It lacks just the instruments that the kit is short of, each by the difference, and names just
// the kit's own packs that aren't released.
pub spec fn is_shortfall_of(
  listed: Shortfall,
  id: KitId,
  kit: Kit,
  packs: Map<PackId, Pack>,
  checked: Map<PackId, Findings>,
) -> Bool {
  opaque
  (every instrument, _ in listed.lacks { kit.needs.has(instrument) })
    and (every instrument, needed in kit.needs {
      (listed.lacks.get(instrument) else 0)
        == max(needed - supplied(id, instrument, packs, checked), 0)
    })
    and are_unreleased(listed.unreleased, id, packs, checked)
}

spec fn are_unreleased(
  ids: [PackId],
  kit: KitId,
  packs: Map<PackId, Pack>,
  checked: Map<PackId, Findings>,
) -> Bool {
  opaque
  every id: PackId {
    ids.has(id)
      == (packs.get(id) is some(pack)
        and pack.kit == kit
        and checked.get(id) is some(found)
        and found.status() != :released)
  }
}

pub fn find_incomplete(clinic: Records, checked: Map<PackId, Findings>) -> Map<KitId, Shortfall> {
  require clinic.packs.all((id, _) => checked.has(id))

  claim every id, kit in clinic.kits {
    result.has(id) == not is_complete(id, kit, clinic.packs, checked)
  }

  claim every id, listed in result {
    clinic.kits.get(id) is some(kit) and is_shortfall_of(listed, id, kit, clinic.packs, checked)
  }

  var incomplete = Map<KitId, Shortfall>()
  for id, kit in clinic.kits {
    if shortfall(id, kit, clinic.packs, checked) is some(found) { incomplete[id] = found }
  }

  incomplete
}

fn shortfall(
  id: KitId,
  kit: Kit,
  packs: Map<PackId, Pack>,
  checked: Map<PackId, Findings>,
) -> Shortfall? {
  claim (result is none) == is_complete(id, kit, packs, checked)
  claim if result is some(listed) { is_shortfall_of(listed, id, kit, packs, checked) }

  var lacks = Map<InstrumentName, Count>()
  for instrument, needed in kit.needs {
    invariant every short, _ in lacks { kit.needs.has(short) and not _rest.has(short) }
    invariant every done, count in kit.needs {
      _rest.has(done)
        or (lacks.get(done) else 0) == max(count - supplied(id, done, packs, checked), 0)
    }

    if count_lacking(id, instrument, needed, packs, checked) is some(count) {
      lacks[instrument] = count
    }
  }

  if lacks.is_empty() { return none }
  Shortfall { lacks, unreleased: unreleased_packs(id, packs, checked) }
}

fn unreleased_packs(
  kit: KitId,
  packs: Map<PackId, Pack>,
  checked: Map<PackId, Findings>,
) -> List<PackId> {
  claim are_unreleased(result, kit, packs, checked)

  packs.filter((id, pack) => pack.kit == kit and checked[id].status() != :released).keys()
}

fn count_lacking(
  kit: KitId,
  instrument: InstrumentName,
  needed: Count,
  packs: Map<PackId, Pack>,
  checked: Map<PackId, Findings>,
) -> Count? {
  claim (result else 0) == max(needed - supplied(kit, instrument, packs, checked), 0)

  // Counting down can't overflow, as a total could.
  var lacking: Count = needed
  for id, pack in packs {
    if pack.kit == kit and checked[id].status() == :released {
      lacking = try Count.of(lacking - (pack.contents.get(instrument) else 0))
    }
  }

  lacking
}
