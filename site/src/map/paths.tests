test "the border of two neighbors leaves out the edge between them" {
  for id, found in town.parcels {
    for other in found.neighbors {
      (ours, theirs) = (sides(town.plat.plots[id].outline), sides(town.plat.plots[other].outline))
      shared = geometry.shared_edges(ours, theirs).size
      expect border([id, other]).bytes.count(letter => letter == 'M')
        == ours.size + theirs.size - 2 * shared
    }
  }
}
