// The lemma that the gathering's proof uses.
part of clusters

proof fn a_site_links_what_it_overlaps(touched: [Cluster], site: Group, all: [Group]) {
  require every cluster in touched {
    cluster.has_nothing_else() and overlaps(site, cluster.parcels)
  }

  require all.has(site) and every cluster in touched {
    every kept in cluster.sites { all.has(kept) }
  }

  require every kept in all {
    kept == site or any cluster in touched { cluster.sites.has(kept) }
  }

  claim are_linked(all)

  prove every side: Set<Group> {
    if is_clean_cut(all, side) {
      every kept in all { side.has(kept) == side.has(site) }
    }
  } by {
    // A clean cut leaves each cluster whole, and on the new site's side, since they overlap.
    prove every cluster in touched {
      every kept in cluster.sites { side.has(kept) == side.has(site) }
    } by {
      prove is_clean_cut(cluster.sites, side)
    }
  }
}
