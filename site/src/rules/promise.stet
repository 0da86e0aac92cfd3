// The spec's rule for a site, from the town's drawing and any corrected owners to the list that the
// search returns. It's worded without the lists of neighbors, or the order in which the search
// joins parcels. Nothing here runs.
import ../land/parcel { Parcel, ParcelId }
import ../land/survey { Plat, Plot, share_an_edge }
import ./corrections { Corrections }
import ./groups {
  Group, Needs, adjoins, is_joined, is_listed, is_minimal, is_within, meets, qualifies,
}
import ./search

part proofs/promise

// However it's divided in two, a shared edge crosses the division.
spec fn is_connected(plots: [Plot], group: [ParcelId]) -> Bool {
  opaque

  every side: Group {
    if (any id in group { side.has(id) }) and any id in group { not side.has(id) } {
      any a in group {
        any b in group {
          side.has(a) and not side.has(b) and share_an_edge(plots, a, b)
        }
      }
    }
  }
}

spec fn suits(plots: [Plot], parcels: [Parcel], needs: Needs, group: [ParcelId]) -> Bool {
  opaque

  1 <= group.size <= 4
    and group.all_distinct(id => id)
    and is_connected(plots, group)
    and meets(parcels, needs, group)
}

spec fn is_site(plots: [Plot], parcels: [Parcel], needs: Needs, group: [ParcelId]) -> Bool {
  suits(plots, parcels, needs, group) and every part: Group {
    if part.size < group.size and is_within(part, group) { not suits(plots, parcels, needs, part) }
  }
}

pub proof fn just_the_sites_are_listed(plat: Plat, sales: Corrections, needs: Needs, group: Group) {
  claim if survey.measure(plat) returns roll
      and sales.applied_to(roll) returns parcels
      and search.find_sites(parcels, needs) returns sites {
    is_listed(group, sites) == is_site(plat.plots, parcels, needs, group)
  }

  if survey.measure(plat) returns roll
      and sales.applied_to(roll) returns parcels
      and search.find_sites(parcels, needs) returns sites {
    prove every site in sites {
      if site.sorted() == group.sorted() { is_site(plat.plots, parcels, needs, group) }
    } by {
      a_minimal_group_is_a_site(plat.plots, parcels, needs, site, group)
    }

    if is_site(plat.plots, parcels, needs, group) {
      a_site_is_listed(plat.plots, parcels, needs, sites, group)
    }
  }
}

// Leaving out the larger groups never hides land that would do. So the planner is only told that
// nothing qualifies when that's so.
pub proof fn no_suitable_land_is_hidden(
  plat: Plat,
  sales: Corrections,
  needs: Needs,
  group: Group,
) {
  claim if survey.measure(plat) returns roll
      and sales.applied_to(roll) returns parcels
      and search.find_sites(parcels, needs) returns sites
      and suits(plat.plots, parcels, needs, group) {
    any site in sites { is_within(site, group) }
  }

  if survey.measure(plat) returns roll
      and sales.applied_to(roll) returns parcels
      and search.find_sites(parcels, needs) returns sites
      and suits(plat.plots, parcels, needs, group) {
    some_part_is_listed(plat.plots, parcels, needs, sites, group)
  }
}
