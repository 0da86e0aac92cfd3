import icons { Icon }
import ./map/layers { Patterns }
import ./map/town_map { TownMap }
import ./state/exploring
import ./town/town
import ./views/needs_bar { NeedsBar }
import ./views/place_list { Results }

view Page() {
  <div class="app" on.keydown.escape={if not event.in_text_field { exploring.go_back() }}>
    <header>
      <Icon name={icons.land_plot}/>
      <h1>"Sites From Neighboring Parcels"</h1>
      <p class="muted">"{town.name}, a made-up town of {town.parcels.size} parcels"</p>
    </header>
    <NeedsBar/>
    <main><Results/><TownMap/></main>
    <Patterns/>
  </div>
}
