// The list of locations beside the map.
import ../rules/locations { Location }
import ../rules/sites { Measure }
import ../state/criteria
import ../state/exploring
import ../state/ownership
import ../state/results
import ./no_sites { NoSites }
import ./open_location { OpenLocation }
import ./undo
import ./wording

live shared_names = names_shared_by(results.locations)

fn names_shared_by(found: [Location]) -> Set<Text> {
  var seen = Set<Text>(), shared = Set<Text>()
  for location in found {
    if seen.has(location.name) { shared.add(location.name) } else { seen.add(location.name) }
  }

  shared
}

// A row is keyed by its name, so a press on it counts for as long as it says the same
// (presses.stet). Only locations that share a name are told apart by a parcel.
fn key_of(location: Location) -> Text {
  Location { name, parcels, .. } = location
  if @shared_names.has(name) { "{name} {parcels[0]}" } else { name }
}

pub view Results() {
  // The key starts each list scrolled to its top.
  <section
    class="results"
    id="results"
    aria-label="Results"
    tabindex="-1"
    key={exploring.location is none}
  >
    if exploring.location_index is some(index) {
      <OpenLocation number={index + 1} location={results.locations[index]}/>
    } else if results.locations.is_empty() {
      <NoSites/>
    } else {
      <Summary/>
      <ol>
        for index, location in results.locations key key_of(location) {
          <li><LocationRow number={index + 1} location={location}/></li>
        }
      </ol>
    }
  </section>
}

view Summary() {
  live singles = results.groups.count(group => group.size == 1)
  live joined = results.groups.size - @singles

  <header>
    <div role="status">
      <h2>
        "{wording.site_count(results.groups.size)} in {results.locations.size.with_noun("location", "locations")}"
      </h2>
      <p class="muted">
        "{@singles.with_noun("single parcel", "single parcels")} and {@joined.with_noun("group", "groups")} of neighbors"
      </p>
    </div>
    <select aria-label="Order" value={results.order} on.change={results.set_order(value)}>
      for measure in Measure.all {
        <option value={measure.name}>"{measure.best} first"</option>
      }
    </select>
    if not criteria.needs.ruled_out.is_empty() {
      <p class="muted">
        "{criteria.needs.ruled_out.size.with_noun("parcel is", "parcels are")} ruled out. "
        <button class="link" on.click={undo.concede(:allow_all)}>"Allow all"</button>
      </p>
    }
    if ownership.corrected_count > 0 {
      <p class="muted">
        "{ownership.corrected_count.with_noun("parcel has a corrected owner", "parcels have corrected owners")}."
      </p>
    }
  </header>
}

view LocationRow(number: Int, location: Location) {
  <button
    class="location plain"
    on.click={
      exploring.open(location.best().parcels)
      Window.focus("back")
    }
    on.pointerenter={exploring.point_at(location.parcels)}
    on.pointerleave={exploring.point_at([])}
  >
    <span class="location-number">"{number}"</span>
    <strong>{location.name}</strong>
    <small class="count muted">
      if location.sites.size == 1 { "1 site" } else { "best of {location.sites.size}" }
    </small>
    <span class="figures">{wording.figures(location.best())}</span>
  </button>
}
