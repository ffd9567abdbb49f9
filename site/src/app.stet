// The whole page: the map with its controls, and the notebook.
import icons { Icon }
import widgets/toasts
import ./camera
import ./copying { BrowserCopier, Copier }
import ./layout
import ./map_view { WorldMap }
import ./globe/notation
import ./notebook { Notebook }
import ./projection { Projection }
import ./sharing
import ./sky_view { PauseButton }

with Copier = BrowserCopier {}

task follow_address {
  restart on sharing.query

  sharing.open_link()
}

view Page() {
  <div class="atlas" class.tiny={layout.is_tiny}>
    <main class="dark">
      <header>
        <h1>"The Hawk’s World Map"</h1>
        <ProjectionPicker/>
      </header>
      <WorldMap/>
      <footer>
        <p class="caption"><b>"{camera.projection.title}. "</b>{camera.projection.description()}</p>
        <p class="center">"Center " <span>{notation.coordinates(camera.center)}</span></p>
        <button class="ghost small" on.click={camera.center_on(camera.center)}>
          <Icon name={icons.compass}/>"North up"
        </button>
        <PauseButton/>
      </footer>
    </main>
    <Notebook/>
    <toasts.ToastList/>
  </div>
}

view ProjectionPicker() {
  <div class="segmented" role="group" aria-label="Projection">
    for choice in Projection.all {
      <button aria-pressed={camera.projection == choice} on.click={camera.choose(choice)}>
        {choice.title}
      </button>
    }
  </div>
}
