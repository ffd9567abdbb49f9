// The panel beside the map.
import icons { Icon }
import ./atlas
import ./lands_page { LandsPage }

pub view Notebook() {
  <aside class="notebook light" aria-label="Field notebook">
    <header>
      <hgroup>
        <p class="eyebrow">"Planet no. {atlas.seed}"</p>
        <h2>{atlas.world.name}</h2>
      </hgroup>
      <button class="small" on.click={atlas.visit_new_planet()}>
        <Icon name={icons.dices}/>"New planet"
      </button>
    </header>
    <div class="leaf"><LandsPage/></div>
  </aside>
}
