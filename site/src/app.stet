import icons { Icon }
import widgets/tabs
import widgets/toasts
import widgets/tooltips
import ./map/layers { Patterns }
import ./map/town_map { TownMap }
import ./rules/roster { Roster }
import ./state/criteria
import ./state/exploring { Screen }
import ./state/shortlist
import ./town/town
import ./views/finalists { Finalists }
import ./views/location_list { Results }
import ./views/needs_bar { NeedsBar }
import ./views/parcel_card { ParcelCard }
import ./views/parcel_table { ParcelTable }
import ./views/presses
import ./views/undo

// A finalist can only be removed by the one action, which offers an Undo.
claim never uses Roster.remove except [undo.remove_finalist]

// The same goes for taking an offer, which may allow all the ruled-out parcels.
claim never uses criteria.concede except [undo.concede]

view Page() {
  <div
    class="app"
    class.prints-in-full={exploring.screen == :finalists}
    on.mount={presses.watch()}
    on.keydown.escape={
      if exploring.screen == :map and not event.in_text_field { exploring.go_back() }
    }
  >
    <Masthead/>
    <div class="needs-bar"><NeedsBar/></div>
    <main>
      <tabs.Panel id="screens" class="panel">
        match exploring.screen {
          :map => <Explorer/>
          :parcels => <ParcelTable/>
          :finalists => <Finalists/>
        }
      </tabs.Panel>
    </main>
    <Patterns/>
    <div class="pop-ups">
      <toasts.ToastList/>
      <tooltips.Tooltips/>
    </div>
  </div>
}

// The card takes its room from the list, so that it never lies over the map.
view Explorer() {
  <div class="explorer" id="explorer">
    <Results/>
    <TownMap/>
    if exploring.inspected is some(id) { <ParcelCard id={id}/> }
  </div>
}

view Masthead() {
  <header>
    <Icon name={icons.land_plot}/>
    <h1>"Sites From Neighboring Parcels"</h1>
    <p class="muted">
      "Find room for a school in {town.name}, a made-up town of {town.parcels.size} parcels."
    </p>
    <tabs.Tabs
      id="screens"
      class="screens"
      aria-label="Screens"
      items={Screen.all}
      selected={exploring.screen}
      on.select={exploring.show(value)}
    >
      view label(screen) {
        match screen {
          :map => "Map"
          :parcels => "Parcels"
          :finalists => "Finalists ({shortlist.finalists.size})"
        }
      }
    </tabs.Tabs>
  </header>
}
