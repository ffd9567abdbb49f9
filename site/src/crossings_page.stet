// The notebook's checklist of crossings.
import ./globe/atlas
import ./fieldwork
import ./finds
import ./hints
import ./globe/lookout

pub view CrossingsPage() {
  live all = atlas.world.crossings

  <p class="progress">
    "You’ve found " <b>"{finds.found.size} of {@all.size}"</b> " great crossings."
  </p>
  <ol class="crossings">
    for i, crossing in @all {
      <li class.found={finds.has_found(crossing)}>
        <span class="rank">{i + 1}</span>
        if finds.has_found(crossing) {
          <button class="link" on.click={fieldwork.visit(crossing.shore)}>{crossing.name}</button>
          <span class="number">
            {lookout.tally(crossing.shore, atlas.flights).hawks.with_commas()}
          </span>
        } else {
          <span class="muted">"Not found yet"</span>
          <button
            class="ghost small"
            aria-label="Hint for crossing {i + 1}"
            on.click={hints.lead_to(crossing)}
          >
            "Hint"
          </button>
        }
      </li>
    }
  </ol>
  <Legend/>
}

view Legend() {
  <ul class="legend" aria-label="Map key">
    <li><i class="summer"></i>"Summer home"</li>
    <li><i class="winter"></i>"Winter home"</li>
    <li><i class="diamond"></i>"Kept lookout"</li>
    <li><i class="route"></i>"Wider for more hawks"</li>
    <li><b>"×2.0"</b>"Drawn at twice its area"</li>
  </ul>
}
