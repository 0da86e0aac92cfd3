// Small towns of square parcels, for the tests to share.
import random { Rng }
import ../land/parcel { Acres, Deed, Land, Parcel, ParcelId, Zone }
import ./groups { Needs }

pub fn lot(
  usable: Acres,
  owner: Str = "Ames",
  frontage: Int = 0,
  zone: Zone = :residential,
  buildings: Int = 0,
  value: Int = 0,
) -> Parcel {
  deed = Deed { address: "1 Test St", owner, zone, value }
  Parcel { deed, land: Land { usable }, frontage, buildings, neighbors: [], patches: [] }
}

// Lays the lots out in rows of `width`, in reading order.
pub fn grid(width: Int, lots: [Parcel]) -> List<Parcel> {
  ids = List.filled_by(lots.size, id => ParcelId(id))
  ids.map(id => Parcel { ..lots[id], neighbors: ids.filter(other => steps(width, id, other) == 1) })
}

fn steps(width: Int, a: Int, b: Int) -> Int {
  (a % width - b % width).abs() + (a / width - b / width).abs()
}

pub fn row(lots: [Parcel]) -> List<Parcel> { grid(lots.size, lots) }

pub fn needing(area: Acres, frontage: Int = 0, max_owners: Int = 4) -> Needs {
  Needs { area, frontage, zones: [:residential], max_owners }
}

// Nine parcels, whose figures are coarse enough that ties and exact fits are common.
pub fn random_town(edit rng: Rng) -> List<Parcel> {
  lots = List.filled_by(9, _ => {
    zone: Zone = if rng.chance(0.1) { :industrial } else { :residential }
    lot(Acres.units(rng.below(5) * 50), "Owner {rng.below(4)}", rng.below(3) * 100, zone)
  })

  grid(3, lots)
}

pub fn random_needs(edit rng: Rng) -> Needs {
  needs = needing(Acres.units(rng.below(12) * 50), rng.below(5) * 100, rng.between(1, 4))
  if rng.chance(0.3) { Needs { ..needs, ruled_out: [rng.below(9)] } } else { needs }
}
