// The panel beside the map.
import icons { Icon }
import widgets/tabs
import ./globe/atlas
import ./camera
import ./crossings_page { CrossingsPage }
import ./flocks_page { FlockCard, FlocksPage }
import ./following
import ./lands_page { LandsPage }
import ./lens
import ./lookout_card { LookoutCard }
import ./lookouts_page { LookoutsPage }

table Leaf  | title: Str {
  crossings | "Crossings"
  flocks    | "Flocks"
  lands     | "Lands"
  lookouts  | "Lookouts"
}

pub view Notebook() {
  var leaf = Leaf.crossings

  <aside class="notebook light" aria-label="Field notebook">
    <header>
      <hgroup>
        <p class="eyebrow">"Planet no. {atlas.seed}"</p>
        <h2>{atlas.world.name}</h2>
      </hgroup>
      <button class="small" on.click={start_afresh()}>
        <Icon name={icons.dices}/>"New planet"
      </button>
    </header>
    <div class="leaves">
      <div id="card" tabindex="-1">
        if following.flight is some(flight) {
          <FlockCard flight={flight}/>
        } else {
          <LookoutCard/>
        }
      </div>
      <tabs.Tabs
        id="leaves"
        aria-label="Notebook"
        items={Leaf.all}
        selected={@leaf}
        on.select={@leaf = value}
      >
        view label(choice) { {choice.title} }
      </tabs.Tabs>
      <tabs.Panel id="leaves" class="leaf">
        match @leaf {
          :crossings => <CrossingsPage/>
          :flocks => <FlocksPage/>
          :lands => <LandsPage/>
          :lookouts => <LookoutsPage/>
        }
      </tabs.Panel>
    </div>
    <footer><WaterDial/></footer>
  </aside>
}

fn start_afresh() {
  atlas.visit_new_planet()
  camera.center_on(lens.front)
}

view WaterDial() {
  <label>
    <span>
      "A kilometer of sea costs a hawk as much as "
      <b>"{atlas.water_cost} km"</b>
      " of land. At 1, flocks ignore the sea."
    </span>
    <input
      type="range"
      min="1"
      max="20"
      aria-label="Cost of water"
      value={Int(atlas.water_cost)}
      on.input={atlas.set_water_cost(value)}
    />
  </label>
}
