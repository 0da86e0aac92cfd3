// The card that a click on a parcel opens.
import icons { Icon }
import ../land/parcel { ParcelId }
import ../state/criteria
import ../state/exploring
import ../state/results
import ../town/town
import ./ledger { Ledger }
import ./wording

pub view ParcelCard(id: ParcelId) {
  live shown = town.parcels[id]
  live is_ruled_out = criteria.needs.ruled_out.has(id)

  <aside class="parcel-card" aria-label={wording.parcel_numbers([id])} tabindex="-1">
    <header>
      <h2>"{wording.parcel_numbers([id])}, {@shown.deed.address}"</h2>
      <button
        class="ghost icon small"
        aria-label="Close the parcel"
        on.click={exploring.inspect(none)}
      >
        <Icon name={icons.x}/>
      </button>
    </header>
    <div class="muted">
      <p>"{@shown.deed.owner} · {@shown.deed.zone.label} · {wording.dollars(@shown.deed.value)}"</p>
      <p>
        "{wording.building_count(@shown.buildings)} · {wording.feet(@shown.frontage)} of frontage"
      </p>
      <Neighbors ids={@shown.neighbors}/>
    </div>
    <Ledger land={@shown.land}/>
    <footer>
      <strong class="standing" role="status">{results.standing_of(id).label()}</strong>
      <button class="small" on.click={criteria.set_ruled_out(id, not @is_ruled_out)}>
        if @is_ruled_out { "Allow again" } else { "Rule out" }
      </button>
    </footer>
  </aside>
}

// These take the keyboard where a click on the next lot takes the mouse.
view Neighbors(ids: [ParcelId]) {
  <p class="neighbors">
    if ids.is_empty() { "Adjoins no parcel" } else { "Adjoins" }
    for id in ids {
      <button
        class="link"
        aria-label={wording.parcel_numbers([id])}
        on.click={exploring.inspect(id)}
      >
        "{parcel.number(id)}"
      </button>
    }
  </p>
}
