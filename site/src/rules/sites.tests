import ../land/parcel { Acres }
import ./grid { in_one_piece, lot, needing, patched, row }

fn site(usable: Acres, buildings: Int, value: Int) -> Site {
  describe([lot(usable, buildings: buildings, value: value)], needing(0), [0])
}

test "a site adds up its own parcels, and names each owner once" {
  town = row([
    Parcel {
      ..lot(1.25, frontage: 100, buildings: 2, value: 300),
      land: Land { usable: 1.25, flood: 0.5 },
    },
    Parcel {
      ..lot(2, frontage: 40, buildings: 1, value: 25),
      land: Land { usable: 2, protected: 0.1 },
    },
    lot(9, owner: "Bell", frontage: 999, buildings: 9, value: 9000),
  ])
  expect describe(town, needing(0), [1, 0]) == Site {
    parcels: [0, 1],
    land: Land { usable: 3.25, flood: 0.5, protected: 0.1 },
    frontage: 140,
    owners: ["Ames"],
    buildings: 3,
    value: 325,
    pieces: [Piece { patches: town[0].patches + town[1].patches, acres: 3.25, frontage: 140 }],
    piece: none,
  }
}

test "a site's piece is the largest that has both, and the rest is cut off" {
  town = [patched([(4, 50), (2, 900), (3, 100), (3, 120)])]
  found = describe(town, in_one_piece(needing(2, frontage: 100)), [0])
  expect found.land == Land { usable: 3, cut_off: 9 } and found.frontage == 120
  expect found.land.total() == 12 and found.pieces.size == 4
}

test "each measure puts a different site first" {
  (large, empty, cheap) = (site(9, 3, 900), site(5, 0, 800), site(6, 2, 100))
  expect best_first([cheap, empty, large], :usable) == [large, cheap, empty]
  expect best_first([large, cheap, empty], :buildings) == [empty, cheap, large]
  expect best_first([large, empty, cheap], :value) == [cheap, empty, large]
}

test "sites that tie are both the best, and neither beats the other" {
  (a, worse) = (site(5, 1, 100), site(5, 1, 101))
  expect a.beats(worse) and not a.beats(a) and not a.beats(site(6, 9, 999))
  expect worse.is_best(:usable, [a, worse]) and not worse.is_best(:value, [a, worse])
}
