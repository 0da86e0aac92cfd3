// Whether some parcels that were starred earlier are a site now, and if not, why.
import ../land/parcel { Parcel }
import ./groups { Group, Needs, is_candidate, is_minimal, is_within, qualifies }
import ./search
import ./shortfalls { Shortfall }

pub type Verdict = site | not_a_group | misses(List<Shortfall>) | part_is_enough

pub fn of(parcels: [Parcel], needs: Needs, group: Group) -> Verdict {
  claim (result is :site) == any order: Group {
    is_permutation(order, group) and is_minimal(parcels, needs, order)
  }

  // Whichever reason is given, it's true.
  claim (result is :not_a_group) == not any order: Group {
    is_permutation(order, group) and is_candidate(parcels, order)
  }

  claim if result is :misses(missed) {
    not missed.is_empty()
      and (every id in group { id < parcels.size })
      and every shortfall: Shortfall {
        missed.has(shortfall) == shortfall.is_true_of(parcels, needs, group)
      }
  }

  claim if result is :part_is_enough {
    any part: Group {
      part.size < group.size and is_within(part, group) and qualifies(parcels, needs, part)
    }
  }

  joined = search.in_joining_order(parcels, group) else return :not_a_group
  missed = shortfalls.of(parcels, needs, group)

  // The shortfalls are the same in whichever order the parcels are joined.
  prove every order: Group {
    if is_permutation(order, group) { groups.meets(parcels, needs, order) == missed.is_empty() }
  } by {
    groups.order_is_ignored(parcels, needs, order, group)
  }

  if not missed.is_empty() { return :misses(missed) }
  if search.has_qualifying_part(parcels, needs, joined) { :part_is_enough } else { :site }
}

// So the finalists that are compared are just those that the list of sites has.
pub proof fn agrees_with_the_search(parcels: [Parcel], needs: Needs, group: Group) {
  claim if of(parcels, needs, group) returns verdict
      and search.find_sites(parcels, needs) returns sites {
    (verdict is :site) == groups.is_listed(group, sites)
  }

  prove every order: Group {
    is_permutation(order, group) == (order.sorted() == group.sorted())
  }
}
