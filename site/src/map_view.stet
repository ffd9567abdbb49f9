// The map itself.
import vectors
import extra/gestures
import extra/zoomable/buttons
import ./atlas
import ./camera
import ./lens { Frame }
import ./projection { Position }
import ./scene { Layer }
import ./sphere

// An arrow key rolls the globe by ten degrees.
const key_step = 10.0.to_radians()

pub view WorldMap() {
  var pointers = gestures.Pointers.new()

  fn move(event: PointerEvent) {
    motion = @pointers.move(event) else return
    from = position_under(motion.x - motion.dx, motion.y - motion.dy, event)
    camera.drag(from, position_under(motion.x, motion.y, event))
    camera.zoom_by(motion.scale)
  }

  <div class="map">
    <div
      class="surface"
      role="application"
      aria-label="The map. Arrow keys roll it, and plus and minus zoom."
      tabindex="0"
      on.pointerdown={if event.button == 0 { @pointers.press(event) }}
      on.pointermove={move(event)}
      on.pointerup={@pointers.lift(event)}
      on.pointercancel={@pointers.cancel(event)}
      on.dblclick={if place_under(event) is some(place) { camera.center_on(place) }}
      on.wheel.prevent={camera.zoom_by(gestures.wheel(event, always_zooms: true).scale)}
      on.keydown={press_key(event)}
    >
      <svg viewBox={camera.frame.view_box()} aria-hidden="true">
        <Layers layers={scene.ground(atlas.world.terrain, camera.through)}/>
        <Layers layers={scene.flyways(atlas.streams, camera.through)}/>
        <Layers layers={scene.homes(atlas.world.flocks, camera.through)}/>
        <LandLabels/>
      </svg>
    </div>
    <buttons.Buttons
      can_zoom_in={camera.zoom < camera.closest_zoom}
      can_zoom_out={camera.zoom > 1.0}
      on.zoom={camera.zoom_by(value)}
    />
  </div>
}

fn position_under(x: F64, y: F64, event: PointerEvent) -> Position {
  camera.frame.position_under(x, y, Frame { width: event.width, height: event.height })
}

fn place_under(event: PointerEvent) -> sphere.Point? {
  camera.through.place_at(position_under(event.x, event.y, event))
}

fn press_key(event: KeyEvent) {
  // A key moves by a tenth of the size that it's given.
  motion = gestures.key(event, key_step * 10.0, key_step * 10.0) else return
  event.prevent_default()
  camera.nudge(vectors.vec2(motion.dx, motion.dy))
  camera.zoom_by(motion.scale)
}

view Layers(layers: [Layer]) {
  for i, layer in layers key i {
    ink = layer.ink
    <path
      class="ink-{ink.name}"
      d={layer.path}
      fill={ink.fill}
      stroke={ink.stroke}
      stroke-width={ink.width * layer.weight}
      opacity={ink.opacity}
    />
  }
}

view LandLabels() {
  for label in scene.land_labels(atlas.world.lands, camera.through) {
    <g
      class="land-label"
      transform="translate({label.position.x.to_fixed(1)} {label.position.y.to_fixed(1)})"
    >
      <text>{label.name}</text>
      <text class="note" y="13">{label.note}</text>
    </g>
  }
}
