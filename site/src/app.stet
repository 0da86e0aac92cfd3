import icons { Icon }
import ./map/layers { Patterns }
import ./map/town_map { TownMap }
import ./town/town

view Page() {
  <div class="app">
    <header>
      <Icon name={icons.land_plot}/>
      <h1>"Sites From Neighboring Parcels"</h1>
      <p class="muted">"{town.name}, a made-up town of {town.parcels.size} parcels"</p>
    </header>
    <main><TownMap/></main>
    <Patterns/>
  </div>
}
