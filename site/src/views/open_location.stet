// One location, with each of the overlapping sites in it.
import icons { Icon }
import ../land/parcel
import ../rules/groups { Group }
import ../rules/locations { Location }
import ../rules/sites { Site }
import ../state/exploring
import ../state/ownership
import ../state/results
import ../state/shortlist
import ./ledger { SiteLedger }
import ./presses { OnceButton }
import ./undo
import ./wording

pub view OpenLocation(number: Int, location: Location) {
  <nav>
    <button
      id="back"
      class="ghost small"
      on.click={
        exploring.close()
        Window.focus("results")
      }
    >
      <Icon name={icons.arrow_left}/>"All locations"
    </button>
  </nav>
  <header>
    <h2><span class="location-number">"{number}"</span>{location.name}</h2>
    <p class="muted" role="status">
      if location.sites.size == 1 {
        "There's one site here. Star it to compare it with others."
      } else {
        "{location.sites.size} overlapping sites. Star any that you'd compare."
      }
    </p>
  </header>
  <ol>
    // The key keeps a press on one site from being let go as another (presses.stet).
    for site in location.sites key wording.parcel_numbers(site.parcels) {
      <Choice site={site} is_chosen={exploring.site == site}/>
    }
  </ol>
}

view Choice(site: Site, is_chosen: Bool) {
  task come_into_view {
    run while is_chosen

    Window.scroll_into_view("chosen")
  }

  <li class="choice" id={if is_chosen { "chosen" }}>
    <button
      class="plain"
      aria-expanded={is_chosen}
      on.click={exploring.open(site.parcels)}
      on.pointerenter={exploring.point_at(if is_chosen { [] } else { site.parcels })}
      on.pointerleave={exploring.point_at([])}
    >
      <strong>{wording.parcel_numbers(site.parcels)}</strong>
      <span class="figures muted">{wording.figures(site)}</span>
    </button>
    <Star site={site}/>
    if is_chosen {
      <div class="details">
        <Members site={site}/>
        <SiteLedger site={site}/>
        <p class="facts">
          "{wording.owner_count(site.owners.size)} · {wording.feet(site.frontage)} of street frontage"
        </p>
      </div>
    }
  </li>
}

view Members(site: Site) {
  <ul class="members">
    for id in site.parcels {
      member = ownership.parcels[id]
      <li>
        <button class="plain" on.click={exploring.inspect(id)}>
          <b>"{parcel.number(id)}"</b>
          <span>"{member.deed.address} " <span class="muted">"· {member.deed.owner}"</span></span>
          <span>"{member.land.total()} ac"</span>
        </button>
      </li>
    }
  </ul>
}

view Star(site: Site) {
  live is_starred = shortlist.has(site.parcels)

  // A double click would take a finalist's letter away, and give it another.
  <OnceButton
    class="star ghost icon"
    aria-label="Star {wording.parcel_numbers(site.parcels)}"
    aria-pressed={@is_starred}
    data-tip={if @is_starred { "Remove from the finalists" } else { "Add to the finalists" }}
    on.press={toggle_finalist(site.parcels)}
  >
    <Icon name={icons.star}/>
  </OnceButton>
}

fn toggle_finalist(group: Group) {
  if shortlist.has(group) { undo.remove_finalist(group) } else { shortlist.add(group) }
}
