// A site's figures, and how sites compare.
import ../land/parcel { Land, Parcel, ParcelId }
import ./groups { Group, Needs }
import ./pieces { Piece }

// `parcels` are in rising order, so that the same parcels always make the same Site. Every building
// on them counts as displaced, since the whole of each parcel would be bought. `pieces` has all
// that its usable land is in, and `piece` is the one that counts, if just one does.
pub data Site {
  parcels: Group,
  land: Land,
  frontage: Int,
  owners: List<Text>,
  buildings: Int,
  value: Int,
  pieces: List<Piece>,
  piece: Piece?,
}

// Its figures are the totals of just these parcels. But if the needs are for one piece, and a piece
// is enough, the largest that is gives its usable land and frontage, and the rest is cut off.
pub spec fn Site.describes(self, parcels: [Parcel], needs: Needs, group: [ParcelId]) -> Bool {
  opaque

  (every id in group { id < parcels.size and @owners.has(parcels[id].deed.owner) })
    and not groups.has_owners_within(parcels, group, @owners.size - 1)
    and @parcels == group.sorted()
    and @land.usable + @land.cut_off == group.sum(id => parcels[id].land.usable)
    and @land.flood == group.sum(id => parcels[id].land.flood)
    and @land.protected == group.sum(id => parcels[id].land.protected)
    and @buildings == group.sum(id => parcels[id].buildings)
    and @value == group.sum(id => parcels[id].deed.value)
    and pieces.are_those_of(@pieces, parcels, group)
    and (@piece is not none)
      == (needs.in_one_piece and pieces.has_one_with(parcels, group, needs.area, needs.frontage))
    and match @piece {
      some(piece) => piece.is_largest_with(parcels, group, needs.area, needs.frontage)
        and @land.usable == piece.acres
        and @frontage == piece.frontage
      none => @land.cut_off == 0 and @frontage == group.sum(id => parcels[id].frontage)
    }
}

pub fn describe(parcels: [Parcel], needs: Needs, group: [ParcelId]) -> Site {
  claim result.describes(parcels, needs, group)

  // No site shows less than was asked for, or more usable land than its parcels have.
  claim if groups.meets(parcels, needs, group) {
    result.land.usable >= needs.area and result.frontage >= needs.frontage
  }

  claim result.land.cut_off >= 0

  proof pieces.none_exceeds_the_totals(parcels, group)
  total = groups.usable_area(parcels, group)
  piece = if needs.in_one_piece {
    pieces.largest_with(parcels, group, needs.area, needs.frontage)
  } else {
    none
  }

  usable = piece?.acres else total
  Site {
    parcels: group.sorted(),
    land: Land {
      usable,
      flood: group.sum(id => parcels[id].land.flood),
      protected: group.sum(id => parcels[id].land.protected),
      cut_off: total - usable,
    },
    frontage: piece?.frontage else groups.frontage(parcels, group),
    owners: groups.owners(parcels, group),
    buildings: group.sum(id => parcels[id].buildings),
    value: group.sum(id => parcels[id].deed.value),
    pieces: pieces.of(parcels, group),
    piece,
  }
}

pub table Measure | best: Str {
  usable          | "Most usable land"
  buildings       | "Fewest buildings"
  value           | "Lowest value"
}

pub fn Site.amount(self, measure: Measure) -> Int {
  match measure {
    :usable => @land.usable.units
    :buildings => @buildings
    :value => @value
  }
}

// What the claims mean by each measure. It calls none of the code that it checks.
pub spec fn Site.is_as_good(self, other: Site, measure: Measure) -> Bool {
  match measure {
    :usable => @land.usable >= other.land.usable
    :buildings => @buildings <= other.buildings
    :value => @value <= other.value
  }
}

// Less is better.
fn Site.cost(self, measure: Measure) -> Int {
  if measure == :usable { -@amount(measure) } else { @amount(measure) }
}

// Sites that tie are both the best.
pub fn Site.is_best(self, measure: Measure, among: [Site]) -> Bool {
  claim result == every other in among { @is_as_good(other, measure) }

  among.all(other => @cost(measure) <= other.cost(measure))
}

// It's better on at least one of the three measures, and worse on none.
pub fn Site.beats(self, other: Site) -> Bool {
  claim result
    == ((every measure: Measure { @is_as_good(other, measure) })
      and any measure: Measure { not other.is_as_good(self, measure) })

  @land.usable >= other.land.usable
    and @buildings <= other.buildings
    and @value <= other.value
    and (@land.usable > other.land.usable or @buildings < other.buildings or @value < other.value)
}

// The other measures settle a tie.
pub fn Site.rank(self, measure: Measure) -> (Int, Int, Int, Int) {
  (@cost(measure), @cost(:buildings), @cost(:value), @cost(:usable))
}

// They go by the measure. And whatever that is, no site is ahead of one that's plainly better.
pub spec fn are_in_order(sites: [Site], measure: Measure) -> Bool {
  every i in 0..sites.size {
    every earlier in 0..i {
      sites[earlier].is_as_good(sites[i], measure) and not sites[i].beats(sites[earlier])
    }
  }
}

pub fn best_first(sites: [Site], measure: Measure) -> List<Site> {
  claim is_permutation(result, sites)
  claim are_in_order(result, measure)

  sites.sorted_by(site => site.rank(measure))
}
