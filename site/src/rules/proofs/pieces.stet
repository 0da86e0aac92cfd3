// Why growing a piece from each patch in turn finds just the pieces, and why none outgrows its
// group.
part of pieces

proof fn a_joined_patch_breaks_nothing(reached: List<Patch>, next: Patch) {
  require are_unbroken(reached) and any known in reached { are_joined(known, next) }
  claim are_unbroken(reached + [next])
}

proof fn order_breaks_nothing(a: List<Patch>, b: List<Patch>) {
  require are_unbroken(a) and every patch: Patch { a.has(patch) == b.has(patch) }
  claim are_unbroken(b)
}

// The edge of either piece is a clean cut of the other, which therefore lies all on one side of it.
proof fn a_patch_is_in_one_piece(all: [Patch], a: Piece, b: Piece, patch: Patch) {
  require a.is_among(all) and b.is_among(all) and a.patches.has(patch) and b.patches.has(patch)
  claim a == b

  prove every it in a.patches { all.has(it) }
  prove every it in b.patches { all.has(it) }
  prove is_clean_cut(a.patches, b.patches) and is_clean_cut(b.patches, a.patches)

  filter_same(all, it => a.patches.has(it), it => b.patches.has(it))
}

proof fn no_piece_is_left_out(all: [Patch], found: [Piece], piece: Piece) {
  require not all.is_empty() and piece.is_among(all)
  require every known in found { known.is_among(all) }
  require every patch in all {
    any known in found { known.patches.has(patch) }
  }

  claim found.has(piece)

  first = piece.patches[0]
  prove every known in found {
    if known.patches.has(first) { known == piece }
  } by {
    a_patch_is_in_one_piece(all, known, piece, first)
  }
}

proof fn patches_fit_the_totals(parcels: [Parcel], ids: [ParcelId]) {
  require every id in ids { id < parcels.size }
  claim ids.flat_map(id => parcels[id].patches).sum(patch => patch.acres)
    <= ids.sum(id => parcels[id].land.usable)
  claim ids.flat_map(id => parcels[id].patches).sum(patch => patch.frontage)
    <= ids.sum(id => parcels[id].frontage)

  if ids.size > 0 { patches_fit_the_totals(parcels, ids[..ids.size - 1]) }
}

proof fn a_piece_fits_its_patches(all: [Patch], piece: Piece) {
  require piece.is_among(all)
  claim 0 <= piece.acres <= all.sum(patch => patch.acres)
  claim 0 <= piece.frontage <= all.sum(patch => patch.frontage)
}
