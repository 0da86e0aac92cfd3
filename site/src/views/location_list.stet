// The list of locations beside the map.
import ../rules/locations { Location }
import ../rules/sites { Measure }
import ../state/criteria
import ../state/exploring
import ../state/ownership
import ../state/results
import ../town/crossings
import ./no_sites { NoSites }
import ./open_location { OpenLocation }
import ./wording

// A row is keyed by its name, so a press on it counts for as long as it says the same. Only
// locations that share a name are told apart by a parcel.
data Listing { key id: Text, name: Text, location: Location }

live listings = listings_of(results.locations)

fn listings_of(found: [Location]) -> List<Listing> {
  names = found.map(location => crossings.name_of(location.parcels))
  var uses = Map<Text, Int>()
  for name in names { uses.get_or_insert(name, 0) += 1 }
  List.filled_by(found.size, i => {
    (name, location) = (names[i], found[i])
    Listing {
      id: if uses[name] > 1 { "{name} {location.parcels[0]}" } else { name },
      name,
      location,
    }
  })
}

pub view Results() {
  // The key starts each list scrolled to its top.
  <section
    class="results"
    id="results"
    aria-label="Results"
    tabindex="-1"
    key={exploring.location is none}
  >
    if exploring.location_index is some(index) {
      <OpenLocation number={index + 1} location={results.locations[index]}/>
    } else if results.locations.is_empty() {
      <NoSites/>
    } else {
      <Summary/>
      <ol>
        for index, listing in @listings {
          <li><LocationRow number={index + 1} name={listing.name} location={listing.location}/></li>
        }
      </ol>
    }
  </section>
}

view Summary() {
  live singles = results.groups.count(group => group.size == 1)
  live joined = results.groups.size - @singles

  <header>
    <div role="status">
      <h2>
        "{wording.site_count(results.groups.size)} in {results.locations.size.with_noun("location", "locations")}"
      </h2>
      <p class="muted">
        "{@singles.with_noun("single parcel", "single parcels")} and {@joined.with_noun("group", "groups")} of neighbors"
      </p>
    </div>
    <select aria-label="Order" value={results.order} on.change={results.set_order(value)}>
      for measure in Measure.all {
        <option value={measure.name}>"{measure.best} first"</option>
      }
    </select>
    if not criteria.ruled_out.is_empty() {
      <p class="muted">
        "{criteria.ruled_out.size.with_noun("parcel is", "parcels are")} ruled out. "
        <button class="link" on.click={criteria.concede(:allow_all)}>"Allow all"</button>
      </p>
    }
    if ownership.corrected_count > 0 {
      <p class="muted">
        "{ownership.corrected_count.with_noun("parcel has a corrected owner", "parcels have corrected owners")}."
      </p>
    }
  </header>
}

view LocationRow(number: Int, name: Str, location: Location) {
  <button
    class="location plain"
    on.click={
      exploring.open(location.best().parcels)
      Window.focus("back")
    }
    on.pointerenter={exploring.point_at(location.parcels)}
    on.pointerleave={exploring.point_at([])}
  >
    <span class="location-number">"{number}"</span>
    <strong>{name}</strong>
    <small class="count muted">
      if location.sites.size == 1 { "1 site" } else { "best of {location.sites.size}" }
    </small>
    <span class="figures">{wording.figures(location.best())}</span>
  </button>
}
