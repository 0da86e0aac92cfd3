// The controls for what a site needs.
import icons { Icon }
import notices { Notice, Notices }
import ../land/parcel { Zone }
import ../rules/groups { max_parcels }
import ../state/criteria { School }
import ./wording

table Field | label: Str         | hint: Str {
  area      | "Usable acres"     | "Enter 0 or more acres, with at most two decimals."
  frontage  | "Feet of frontage" | "Enter 0 or more feet, as a whole number."
}

pub view NeedsBar() {
  // Only a phone folds the controls away.
  var is_open = false

  <button class="toggle" aria-expanded={@is_open} on.click={@is_open = not @is_open}>
    "Needs: {wording.needs(criteria.needs)}"
    <Icon name={icons.sliders_horizontal}/>
  </button>
  <section class="needs" aria-label="What the site needs">
    <Schools/>
    <Area/>
    <Frontage/>
    <InOnePiece/>
    <Owners/>
    <Zoning/>
  </section>
  <Notices class="refusals">
    view show(notice) {
      <span>{words_of(notice)}</span>
      <notices.Button notice={notice} choice={:dismiss} class="link">"Dismiss"</notices.Button>
    }
  </Notices>
}

// Stet reads what's typed, and only the words of its notice say which field it has refused.
fn words_of(notice: Notice) -> Text {
  for field in Field.all {
    if notice.text == "{field.label}: This isn't valid." { return field.hint }
  }

  notice.text
}

view Schools() {
  <fieldset>
    <legend>"School"</legend>
    <div class="segmented">
      for school in School.all {
        <button aria-pressed={criteria.is_set_for(school)} on.click={criteria.start_from(school)}>
          {school.label}
        </button>
      }
    </div>
  </fieldset>
}

view Area() {
  live area = criteria.needs.area

  <fieldset class="amount">
    <legend>"Usable acres, at least"</legend>
    <input
      type="range"
      aria-label="Acres slider"
      min="0"
      max="20"
      step="0.25"
      value={@area}
      on.input={criteria.set_area(value)}
    />
    <input
      inputmode="decimal"
      aria-label={Field.area.label}
      value={@area}
      on.change={criteria.set_area(value)}
    />
  </fieldset>
}

view Frontage() {
  live feet = criteria.needs.frontage

  <fieldset class="amount">
    <legend>"Feet of frontage, at least"</legend>
    <input
      type="range"
      aria-label="Frontage slider"
      min="0"
      max="3000"
      step="50"
      value={@feet}
      on.input={criteria.set_frontage(value)}
    />
    <input
      inputmode="numeric"
      aria-label={Field.frontage.label}
      value={@feet}
      on.change={criteria.set_frontage(value)}
    />
  </fieldset>
}

view InOnePiece() {
  <label class="one-piece">
    <span>"In one piece"</span>
    <input
      type="checkbox"
      checked={criteria.needs.in_one_piece}
      on.change={criteria.set_in_one_piece(checked)}
    />
  </label>
}

view Owners() {
  <fieldset>
    <legend>"Owners, at most"</legend>
    <div class="segmented">
      for count in 1..=max_parcels {
        <button
          aria-label="At most {count.with_noun("owner", "owners")}"
          aria-pressed={count == criteria.needs.max_owners}
          on.click={criteria.set_max_owners(count)}
        >
          "{count}"
        </button>
      }
    </div>
  </fieldset>
}

view Zoning() {
  <fieldset class="zoning">
    <legend>"Zoning"</legend>
    for zone in Zone.all {
      <label class="zone-{zone.name}">
        <input
          type="checkbox"
          checked={criteria.needs.zones.has(zone)}
          on.change={criteria.set_zone(zone, checked)}
        />
        {zone.label}
      </label>
    }
  </fieldset>
}
