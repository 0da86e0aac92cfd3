// The unbroken pieces that a group's usable land is in.
import ../land/parcel { Acres, Parcel, ParcelId, Patch }

part proofs/pieces

// Patches that are joined, and their sums.
pub data Piece { patches: List<Patch>, acres: Acres, frontage: Int }

// It has more land, or as much and no less frontage.
pub spec fn Piece.is_as_large(self, other: Piece) -> Bool {
  @acres > other.acres or (@acres == other.acres and @frontage >= other.frontage)
}

fn are_joined(a: Patch, b: Patch) -> Bool { a.touches.has(b.id) or b.touches.has(a.id) }

// None of the patches on this side is joined to one on the other.
spec fn is_clean_cut(patches: [Patch], side: [Patch]) -> Bool {
  every a in patches {
    every b in patches {
      if are_joined(a, b) { side.has(a) == side.has(b) }
    }
  }
}

// However they're divided in two, a shared edge crosses the division.
spec fn are_unbroken(patches: [Patch]) -> Bool {
  opaque

  every side: List<Patch> {
    if is_clean_cut(patches, side) {
      every a in patches {
        every b in patches { side.has(a) == side.has(b) }
      }
    }
  }
}

// It's an unbroken part of `all` that no more of it joins, and is only empty if `all` is.
spec fn Piece.is_among(self, all: [Patch]) -> Bool {
  opaque

  @patches == all.filter(patch => @patches.has(patch))
    and @patches.is_empty() == all.is_empty()
    and are_unbroken(@patches)
    and is_clean_cut(all, @patches)
    and @acres == @patches.sum(patch => patch.acres)
    and @frontage == @patches.sum(patch => patch.frontage)
}

// What the claims mean by a piece. Only the group's own patches can join it up.
pub spec fn Piece.is_of(self, parcels: [Parcel], group: [ParcelId]) -> Bool {
  opaque

  (every id in group { id < parcels.size })
    and @is_among(group.sorted().flat_map(id => parcels[id].patches))
}

// One and the same piece has both.
pub spec fn has_one_with(parcels: [Parcel], group: [ParcelId], area: Acres, feet: Int) -> Bool {
  opaque

  any piece: Piece {
    piece.is_of(parcels, group) and piece.acres >= area and piece.frontage >= feet
  }
}

// So asking for one piece never lets in a group whose totals fall short.
pub proof fn none_exceeds_the_totals(parcels: [Parcel], group: [ParcelId]) {
  claim every piece: Piece {
    if piece.is_of(parcels, group) {
      0 <= piece.acres <= group.sum(id => parcels[id].land.usable)
        and 0 <= piece.frontage <= group.sum(id => parcels[id].frontage)
    }
  } by {
    patches_fit_the_totals(parcels, group.sorted())
    a_piece_fits_its_patches(group.sorted().flat_map(id => parcels[id].patches), piece)
  }
}

// They're the group's pieces, once each.
pub spec fn are_those_of(listed: [Piece], parcels: [Parcel], group: [ParcelId]) -> Bool {
  listed.all_distinct(piece => piece)
    and every piece: Piece { listed.has(piece) == piece.is_of(parcels, group) }
}

pub fn of(parcels: [Parcel], group: [ParcelId]) -> List<Piece> {
  claim are_those_of(result, parcels, group) and not result.is_empty()

  gather(group.sorted().flat_map(id => parcels[id].patches))
}

fn gather(all: [Patch]) -> List<Piece> {
  claim every piece: Piece { result.has(piece) == piece.is_among(all) }
  claim not result.is_empty() and result.all_distinct(piece => piece)

  if all.is_empty() { return [Piece { patches: [], acres: 0, frontage: 0 }] }
  var found = List<Piece>()
  for at, start in all {
    // Each patch so far is in a piece that's been found.
    invariant every patch in all[..at] {
      any piece in found { piece.patches.has(patch) }
    }

    if not found.any(piece => piece.patches.has(start)) { found.push(piece_with(all, start)) }
  }

  prove every piece: Piece {
    if piece.is_among(all) { found.has(piece) }
  } by {
    no_piece_is_left_out(all, found, piece)
  }

  found
}

fn piece_with(all: [Patch], start: Patch) -> Piece {
  proved require all.has(start)
  claim result.is_among(all) and result.patches.has(start)

  var reached: List<Patch> = [start]
  while all.first_where(it => not reached.has(it) and reached.any(known => are_joined(known, it)))
      is some(next) {
    invariant reached.has(start) and every patch in reached { all.has(patch) }
    invariant are_unbroken(reached)

    proof a_joined_patch_breaks_nothing(reached, next)
    reached.push(next)
  }

  patches = all.filter(patch => reached.has(patch))
  proof order_breaks_nothing(reached, patches)
  proof filter_same(all, patch => reached.has(patch), patch => patches.has(patch))
  Piece {
    patches,
    acres: patches.sum(patch => patch.acres),
    frontage: patches.sum(patch => patch.frontage),
  }
}

// The group's largest piece that has this much land and frontage.
pub fn largest_with(parcels: [Parcel], group: [ParcelId], area: Acres, feet: Int) -> Piece? {
  claim (result is not none) == has_one_with(parcels, group, area, feet)
  claim if result is some(best) { best.is_largest_with(parcels, group, area, feet) }

  largest(of(parcels, group).filter(piece => piece.acres >= area and piece.frontage >= feet))
}

pub spec fn Piece.is_largest_with(
  self,
  parcels: [Parcel],
  group: [ParcelId],
  area: Acres,
  feet: Int,
) -> Bool {
  opaque

  @is_of(parcels, group) and @acres >= area and @frontage >= feet and every other: Piece {
    if other.is_of(parcels, group) and other.acres >= area and other.frontage >= feet {
      @is_as_large(other)
    }
  }
}

// Of two with the same acres, it's the one with more frontage.
pub fn largest(pieces: [Piece]) -> Piece? {
  claim (result is none) == pieces.is_empty()
  claim if result is some(best) {
    pieces.has(best) and every other in pieces { best.is_as_large(other) }
  }

  pieces.max_by(piece => (piece.acres, piece.frontage))
}
