// What's known about one parcel once it has been measured.

// Areas are kept as they're shown, so the figures on the page add up to what the search used.
pub type Acres = Decimal(2)

// A parcel's index in the town's list.
pub type ParcelId = Size

// People count parcels from 1.
pub fn number(id: ParcelId) -> Int { id + 1 }

pub table Zone | label: Str {
  residential  | "Residential"
  commercial   | "Commercial"
  industrial   | "Industrial"
  civic        | "Civic"
  farm         | "Farm"
}

// What the assessor has on file. `value` is in dollars.
pub data Deed { address: Text, owner: Text, zone: Zone, value: Int }

// Land that's both flooded and in a protected strip counts as flood land only. `cut_off` is
// for a site that has to be in one piece, and is what would be usable if it joined that piece.
pub data Land { usable: Acres = 0, flood: Acres = 0, protected: Acres = 0, cut_off: Acres = 0 }

pub fn Land.total(self) -> Acres { @usable + @flood + @protected + @cut_off }

// A parcel, and an index in its list of patches.
pub type PatchId = (ParcelId, Size)

// An unbroken stretch of one parcel's usable land. `frontage` is the part of its edge that's along
// a street, and `touches` has the other parcels' patches that share an edge with it.
pub data Patch { id: PatchId, acres: Acres, frontage: Int, touches: List<PatchId> }
  where acres > 0 and frontage >= 0

// `frontage` is in feet, and `neighbors` are the parcels that share an edge with this one.
pub data Parcel {
  deed: Deed,
  land: Land,
  frontage: Int,
  buildings: Int,
  neighbors: List<ParcelId>,
  patches: List<Patch>,
}
  where patches.sum(patch => patch.acres) <= land.usable
    and patches.sum(patch => patch.frontage) <= frontage

// Each of a parcel's neighbors is another parcel of the town, which has it as a neighbor too.
pub spec fn are_mutual(parcels: [Parcel]) -> Bool {
  every id in 0..parcels.size {
    every other in parcels[id].neighbors {
      other != id and other < parcels.size and parcels[other].neighbors.has(id)
    }
  }
}
