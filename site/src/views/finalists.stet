// The screen of finalists.
import icons { Icon }
import ../land/parcel
import ../map/site_plan { SitePlan }
import ../state/criteria
import ../state/exploring
import ../state/shortlist { Finalist }
import ./comparison { Comparison }
import ./ledger { SiteLedger }
import ./presses { OnceButton }
import ./undo
import ./wording

pub view Finalists() {
  <div class="screen finalists" tabindex="-1">
    <PrintedNeeds/>
    if shortlist.finalists.is_empty() {
      <div class="empty">
        <Icon name={icons.star}/>
        <h2>"No finalists yet"</h2>
        <p>"Open a location on the map, and star the sites that you'd like to compare."</p>
        <button class="primary" on.click={exploring.show(:map)}>"Go to the map"</button>
      </div>
    }
    if not shortlist.compared.is_empty() {
      <Comparison/>
      <Plans/>
    }
    if not shortlist.set_aside.is_empty() { <SetAside/> }
  </div>
}

// On paper these take the place of the controls.
view PrintedNeeds() {
  live zones = criteria.needs.zones.map(zone => Text(zone.label))

  <section class="printed-needs">
    <p>"Needs: {wording.needs(criteria.needs)}"</p>
    <p>"Zoning: {if @zones.is_empty() { "none" } else { @zones.join(", ") }}"</p>
    if not criteria.needs.ruled_out.is_empty() {
      <p>"Ruled out: {criteria.needs.ruled_out.map(id => "{parcel.number(id)}").join(", ")}"</p>
    }
  </section>
}

view Plans() {
  live width = site_plan.width_for(shortlist.compared.map(finalist => finalist.site.parcels))

  <section>
    <h2>"Plans"</h2>
    <p class="muted">
      "All at one scale. "
      <span class="key-chosen">"Usable land"</span>
      " "
      if criteria.needs.in_one_piece { <span class="key-cut-off">"Cut-off land"</span> " " }
      <span class="key-displaced">"Displaced building"</span>
    </p>
    <div class="plans">
      for finalist in shortlist.compared { <PlanCard finalist={finalist} width={@width}/> }
    </div>
  </section>
}

view PlanCard(finalist: Finalist, width: Int) {
  live site = finalist.site

  <article>
    <SitePlan site={@site} width={width} label="Plan of finalist {finalist.letter}"/>
    <div class="about">
      <h3><span class="finalist-letter">{finalist.letter}</span>{finalist.name}</h3>
      <SiteLedger site={@site}/>
      <p class="owners muted">"Owned by {@site.owners.join(", ")}"</p>
      <footer>
        <button
          class="small"
          aria-label="Show {finalist.letter} on the map"
          on.click={
            exploring.open(@site.parcels)
            exploring.show(:map)
          }
        >
          "Show on the map"
        </button>
        <Remove finalist={finalist}/>
      </footer>
    </div>
  </article>
}

view SetAside() {
  <section>
    <h2>"Set aside"</h2>
    <p class="muted">
      "These aren't sites under the needs that are set now. They'll return if that changes."
    </p>
    <ul class="list">
      for finalist in shortlist.set_aside {
        <li>
          <span class="finalist-letter">{finalist.letter}</span>
          <div>
            "{finalist.name} · {wording.parcel_numbers(finalist.site.parcels)}"
            <small class="reason">{wording.verdict(finalist.verdict)}</small>
          </div>
          <Remove finalist={finalist}/>
        </li>
      }
    </ul>
  </section>
}

view Remove(finalist: Finalist) {
  // The next finalist slides under the pointer, so a double click mustn't count twice.
  <OnceButton
    class="ghost small"
    aria-label="Remove {finalist.letter}"
    on.press={undo.remove_finalist(finalist.site.parcels)}
  >
    "Remove"
  </OnceButton>
}
