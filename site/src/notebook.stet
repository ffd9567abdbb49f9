// The panel beside the map.
import icons { Icon }
import ./atlas
import ./lands_page { LandsPage }

pub view Notebook() {
  <aside class="notebook light" aria-label="Field notebook">
    <header>
      <hgroup>
        <p class="eyebrow">"Planet no. {atlas.seed}"</p>
        <h2>{atlas.world.name}</h2>
      </hgroup>
      <button class="small" on.click={atlas.visit_new_planet()}>
        <Icon name={icons.dices}/>"New planet"
      </button>
    </header>
    <div class="leaf"><LandsPage/></div>
    <footer><WaterDial/></footer>
  </aside>
}

view WaterDial() {
  <label>
    <span>
      "A hawk would fly " <b>"{atlas.water_cost} km"</b> " over land to avoid 1 km of sea"
    </span>
    <input
      type="range"
      min="1"
      max="20"
      aria-label="Cost of water"
      value={Int(atlas.water_cost)}
      on.input={atlas.set_water_cost(value)}
    />
  </label>
}
