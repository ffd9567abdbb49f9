// Draws the map from the page's state.
import ./globe/atlas
import ./camera
import ./globe/crossings
import ./finds
import ./keeping
import ./layout
import ./posting
import ./projection { Position }
import ./scene { Layer }
import ./spotlight

pub view Picture() {
  <svg viewBox={layout.frame.view_box()} aria-hidden="true">
    <Layers layers={scene.ground(atlas.world.terrain, camera.through)}/>
    <Routes/>
  </svg>
}

// The names and pins are a picture of their own, so that the birds can fly beneath them.
pub view Labels() {
  <svg class="labels" viewBox={layout.frame.view_box()} aria-hidden="true">
    <LandLabels/>
    <Lookouts/>
    <path class="crosshair" d="M-9 0h5M9 0h-5M0 -9v5M0 9v-5"/>
  </svg>
}

pub view Layers(layers: [Layer]) {
  for i, layer in layers key i {
    ink = layer.ink
    <path
      class="ink-{ink.name}"
      d={layer.path}
      fill={ink.fill}
      stroke={ink.stroke}
      stroke-width={ink.width * layer.weight}
      opacity={ink.opacity}
    />
  }
}

// The routes that aren't in the spotlight fade.
view Routes() {
  if spotlight.current is not :on_all {
    <Layers layers={scene.flyways(atlas.streams, :faint_stream, camera.through)}/>
  }
  match spotlight.current {
    :followed(flight) => <Layers layers={scene.detour(flight, camera.through)}/>
    else => <Layers layers={scene.flyways(spotlight.streams, :stream, camera.through)}/>
  }
  <Layers layers={scene.homes(atlas.world.flocks, camera.through)}/>
}

view LandLabels() {
  for label in scene.land_labels(atlas.world.lands, camera.through) {
    <g class="land-label" transform={translation_to(label.position)}>
      <text>{label.name}</text>
      <text class="note" y="13">{label.note}</text>
    </g>
  }
}

view Lookouts() {
  for i, place in keeping.places key i {
    position = camera.through.position_of(place) else continue

    // A crossing's diamond is larger, so that it shows round the crossing's own pin.
    size = if crossings.standing_at(place, atlas.world.crossings) is none { 11 } else { 16 }
    <path
      class="kept"
      transform={translation_to(position)}
      d="M0 -{size}L{size} 0L0 {size}L-{size} 0Z"
    />
  }
  for i, crossing in atlas.world.crossings if finds.has_found(crossing) {
    position = camera.through.position_of(crossing.shore) else continue
    if posting.post?.place == crossing.shore { continue }
    <g class="pin" transform={translation_to(position)}>
      <circle r="8"/>
      <text y="3.5">{i + 1}</text>
    </g>
  }
  if posting.post is some(post) {
    <Layers layers={scene.sight(post.place, camera.through)}/>
    if camera.through.position_of(post.place) is some(position) {
      <g class="flag" transform={translation_to(position)}>
        <path d="M0 0V-36h62l-7 10l7 10H0"/>
        <text x="28" y="-22">{posting.tally.hawks.with_commas()}</text>
      </g>
    }
  }
}

fn translation_to(position: Position) -> Text {
  "translate({position.x.to_fixed(1)} {position.y.to_fixed(1)})"
}
