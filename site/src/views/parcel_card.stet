// The card that a click on a parcel opens.
import icons { Icon }
import widgets/toasts
import ../land/parcel { ParcelId }
import ../rules/owner_names
import ../state/criteria
import ../state/exploring
import ../state/ownership
import ../state/results
import ./ledger { Ledger }
import ./wording

pub view ParcelCard(id: ParcelId) {
  live shown = ownership.parcels[id]
  live is_ruled_out = criteria.needs.ruled_out.has(id)

  <aside class="parcel-card" aria-label={wording.parcel_numbers([id])} tabindex="-1">
    <header>
      <h2>"{wording.parcel_numbers([id])}, {@shown.deed.address}"</h2>
      <button
        class="ghost icon small"
        aria-label="Close the parcel"
        on.click={exploring.inspect(none)}
      >
        <Icon name={icons.x}/>
      </button>
    </header>
    <Owner id={id}/>
    <div class="muted">
      <p>"{@shown.deed.zone.label} · {wording.dollars(@shown.deed.value)}"</p>
      <p>
        "{wording.building_count(@shown.buildings)} · {wording.feet(@shown.frontage)} of frontage"
      </p>
      <Neighbors ids={@shown.neighbors}/>
    </div>
    <Ledger land={@shown.land}/>
    <footer>
      <strong class="standing" role="status">{wording.standing(results.standing_of(id))}</strong>
      <button class="small" on.click={criteria.set_ruled_out(id, not @is_ruled_out)}>
        if @is_ruled_out { "Allow again" } else { "Rule out" }
      </button>
    </footer>
  </aside>
}

// The roll's name shares the label's line. If it made the card taller, that would move the button
// that closes it, and spoil the click that had left the field.
view Owner(id: ParcelId) {
  <div class="owner">
    <label for="owner">"Owner"</label>
    <input
      id="owner"
      key={id}
      autocomplete="off"
      value={ownership.parcels[id].deed.owner}
      on.change={enter_owner(id, value)}
    />
    if ownership.is_corrected(id) {
      <p class="roll">
        <span class="muted">"On the roll: {ownership.on_the_roll(id)}"</span>
        " "
        <button class="link" on.click={ownership.restore(id)}>"Restore"</button>
      </p>
    }
  </div>
}

fn enter_owner(id: ParcelId, typed: Str) {
  match owner_names.name_from(typed) {
    some(name) => ownership.correct(id, name)
    none => toasts.show(wording.refused_name, kind: :error)
  }
}

// These take the keyboard where a click on the next lot takes the mouse.
view Neighbors(ids: [ParcelId]) {
  <p class="neighbors">
    if ids.is_empty() { "Adjoins no parcel" } else { "Adjoins" }
    for id in ids {
      <button
        class="link"
        aria-label={wording.parcel_numbers([id])}
        on.click={exploring.inspect(id)}
      >
        "{parcel.number(id)}"
      </button>
    }
  </p>
}
