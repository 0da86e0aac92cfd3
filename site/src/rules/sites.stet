// A site's figures, and how sites compare.
import ../land/parcel { Land, Parcel, ParcelId }
import ./groups { Group }

// `parcels` are in rising order, so that the same parcels always make the same Site. Every building
// on them counts as displaced, since the whole of each parcel would be bought.
pub data Site {
  parcels: Group,
  land: Land,
  frontage: Int,
  owners: List<Text>,
  buildings: Int,
  value: Int,
}

pub fn describe(parcels: [Parcel], group: [ParcelId]) -> Site {
  Site {
    parcels: group.sorted(),
    land: Land {
      usable: groups.usable_area(parcels, group),
      flood: group.sum(id => parcels[id].land.flood),
      protected: group.sum(id => parcels[id].land.protected),
    },
    frontage: groups.frontage(parcels, group),
    owners: groups.owners(parcels, group),
    buildings: group.sum(id => parcels[id].buildings),
    value: group.sum(id => parcels[id].deed.value),
  }
}

pub table Measure | best: Str {
  usable          | "Most usable land"
  buildings       | "Fewest buildings"
  value           | "Lowest value"
}

pub fn Site.amount(self, measure: Measure) -> Int {
  match measure {
    :usable => @land.usable.units
    :buildings => @buildings
    :value => @value
  }
}

// Less is better.
fn Site.cost(self, measure: Measure) -> Int {
  if measure == :usable { -@amount(measure) } else { @amount(measure) }
}

// Sites that tie are both the best.
pub fn Site.is_best(self, measure: Measure, among: [Site]) -> Bool {
  among.all(other => @cost(measure) <= other.cost(measure))
}

// It's better on at least one of the three measures, and worse on none.
pub fn Site.beats(self, other: Site) -> Bool {
  @land.usable >= other.land.usable
    and @buildings <= other.buildings
    and @value <= other.value
    and (@land.usable > other.land.usable or @buildings < other.buildings or @value < other.value)
}

// The other measures settle a tie.
pub fn Site.rank(self, measure: Measure) -> (Int, Int, Int, Int) {
  (@cost(measure), @cost(:buildings), @cost(:value), @cost(:usable))
}

pub fn best_first(sites: [Site], measure: Measure) -> List<Site> {
  claim is_permutation(result, sites)
  claim every i in 1..result.size { result[i - 1].cost(measure) <= result[i].cost(measure) }

  // Whatever the order, nobody is shown a site ahead of one that's plainly better.
  claim every i in 0..result.size {
    every earlier in 0..i { not result[i].beats(result[earlier]) }
  }

  sites.sorted_by(site => site.rank(measure))
}
