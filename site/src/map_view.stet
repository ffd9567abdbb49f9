// The map itself.
import ./camera
import ./scene { Layer }
import ./terrain

var land = terrain.invent(7)

pub view WorldMap() {
  <div class="map">
    <svg viewBox={camera.frame.view_box()} role="img" aria-label="The map">
      <Layers layers={scene.ground(@land, camera.through)}/>
    </svg>
  </div>
}

view Layers(layers: [Layer]) {
  for i, layer in layers key i {
    ink = layer.ink
    <path
      class="ink-{ink.name}"
      d={layer.path}
      fill={ink.fill}
      stroke={ink.stroke}
      stroke-width={ink.width}
      opacity={ink.opacity}
    />
  }
}
