// Small towns of square parcels, for the tests to share.
import random { Rng }
import ../land/parcel { Acres, Deed, Land, Parcel, ParcelId, Patch, PatchId, Zone }
import ./groups { Needs }

pub fn lot(
  usable: Acres,
  owner: Str = "Ames",
  frontage: Int = 0,
  zone: Zone = :residential,
  buildings: Int = 0,
  value: Int = 0,
) -> Parcel {
  deed = Deed { address: "1 Test St", owner, zone, value }
  patches = patches_with([(usable, frontage)])
  Parcel { deed, land: Land { usable }, frontage, buildings, neighbors: [], patches }
}

// A lot whose land is cut into patches, with these acres and feet.
pub fn patched(figures: [(Acres, Int)], owner: Str = "Ames", zone: Zone = :residential) -> Parcel {
  whole = lot(figures.sum(it => it.0), owner, figures.sum(it => it.1), zone)
  Parcel { ..whole, patches: patches_with(figures) }
}

fn patches_with(figures: [(Acres, Int)]) -> List<Patch> {
  kept = figures.filter(it => it.0 > 0)
  List.filled_by(kept.size, i => Patch {
    id: (0, i),
    acres: kept[i].0,
    frontage: kept[i].1,
    touches: [],
  })
}

// Lays the lots out in rows of `width`, in reading order. Each patch touches all of its neighbors'.
pub fn grid(width: Int, lots: [Parcel]) -> List<Parcel> {
  ids = List.filled_by(lots.size, id => ParcelId(id))
  ids.map(id => {
    neighbors = ids.filter(other => steps(width, id, other) == 1)
    touches: List<PatchId> =
      neighbors.flat_map(other => lots[other].patches.map(it => (other, it.id.1)))
    patches = lots[id].patches.map(patch => Patch { ..patch, id: (id, patch.id.1), touches })
    Parcel { ..lots[id], neighbors, patches }
  })
}

fn steps(width: Int, a: Int, b: Int) -> Int {
  (a % width - b % width).abs() + (a / width - b / width).abs()
}

pub fn row(lots: [Parcel]) -> List<Parcel> { grid(lots.size, lots) }

pub fn needing(area: Acres, frontage: Int = 0, max_owners: Int = 4) -> Needs {
  Needs { area, frontage, zones: [:residential], max_owners }
}

// Nine parcels, whose figures are coarse enough that ties and exact fits are common. Each has up to
// two patches, and about half of those that could touch do.
pub fn random_town(edit rng: Rng) -> List<Parcel> {
  lots = List.filled_by(9, _ => {
    zone: Zone = if rng.chance(0.1) { :industrial } else { :residential }
    (halves, hundreds) = (rng.below(5), rng.below(3))
    first = (rng.between(0, halves), rng.between(0, hundreds))
    shares = [first, (halves - first.0, hundreds - first.1)]
    patched(shares.map(it => (Acres.units(it.0 * 50), it.1 * 100)), "Owner {rng.below(4)}", zone)
  })

  town = grid(3, lots)
  var parted = Set<(PatchId, PatchId)>()
  for patch in town.flat_map(it => it.patches) {
    for other in patch.touches {
      if rng.chance(0.3) {
        parted.add((patch.id, other))
        parted.add((other, patch.id))
      }
    }
  }

  town.map(found => Parcel {
    ..found,
    patches: found.patches.map(patch => Patch {
      ..patch,
      touches: patch.touches.filter(other => not parted.has((patch.id, other))),
    }),
  })
}

pub fn in_one_piece(needs: Needs) -> Needs { Needs { ..needs, in_one_piece: true } }

// A test that calls this runs both with and without the need for one piece.
pub fn random_needs(edit rng: Rng) -> Needs {
  var needs = needing(Acres.units(rng.below(12) * 50), rng.below(5) * 100, rng.between(1, 4))
  if rng.chance(0.3) { needs.ruled_out = [rng.below(9)] }
  each(needs, in_one_piece(needs))
}
