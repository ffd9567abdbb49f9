import ./camera
import ./map_view { WorldMap }
import ./projection { Projection }

view Page() {
  <div class="atlas">
    <main class="dark">
      <header>
        <h1>"The Hawk’s World Map"</h1>
        <ProjectionPicker/>
      </header>
      <WorldMap/>
      <footer>
        <p class="caption"><b>"{camera.projection.title}. "</b>{camera.projection.description()}</p>
      </footer>
    </main>
  </div>
}

view ProjectionPicker() {
  <div class="segmented" role="group" aria-label="Projection">
    for choice in Projection.all {
      <button aria-pressed={camera.projection == choice} on.click={camera.choose(choice)}>
        {choice.title}
      </button>
    }
  </div>
}
