// The map, and what the pointer and the keys do to it.
import vectors
import extra/gestures
import extra/zoomable/buttons
import ./camera
import ./fieldwork
import ./globe/flocks { Flock }
import ./following
import ./layout
import ./lens { Frame }
import ./picture { Labels, Picture }
import ./posting { Post }
import ./projection { Position }
import ./reach { Click }
import ./sky_view { Sky }
import ./globe/sphere

// An arrow key rolls the globe by ten degrees.
const key_step = 10.0.to_radians()

// What a tap can change, and a second tap has to put back. A crossing that it found stays found.
data BeforeTap { post: Post?, flock: Flock? }

fn BeforeTap.now() -> BeforeTap { BeforeTap { post: posting.latest, flock: following.flock } }

fn BeforeTap.put_back(self) {
  posting.set(@post)
  following.resume(@flock)
}

pub view WorldMap() {
  var pointers = gestures.Pointers.new()
  var taps = gestures.Taps.new()
  var before_tap = BeforeTap.now()

  fn move(event: PointerEvent) {
    motion = @pointers.move(event) else return
    from = position_under(motion.x - motion.dx, motion.y - motion.dy, event)
    camera.drag(from, position_under(motion.x, motion.y, event))
    camera.zoom_by(motion.scale)
  }

  // A single tap doesn't wait to see whether another follows, so a double tap has to undo it.
  fn tap(event: PointerEvent) {
    if @taps.is_double(event) {
      @before_tap.put_back()
      camera.center_on(place_under(event) else return)
    } else {
      @before_tap = BeforeTap.now()
      await_second_tap()
      post_under(event)
    }
  }

  // Meanwhile, style.css keeps any notice that the first tap brought up from taking the second.
  action await_second_tap() {
    restart if running

    await sleep(500ms)
  }

  <div class="map" class.just-tapped={await_second_tap.running}>
    <div
      id="map"
      class="surface"
      role="application"
      aria-label="The map. Arrow keys roll it, plus and minus zoom, and Enter posts a lookout at the center."
      tabindex="0"
      on.pointerdown={if event.button == 0 { @pointers.press(event) }}
      on.pointermove={move(event)}
      on.pointerup={if @pointers.lift(event) { tap(event) }}
      on.pointercancel={@pointers.cancel(event)}
      on.wheel.prevent={camera.zoom_by(gestures.wheel(event, always_zooms: true).scale)}
      on.keydown.enter={post_at_center()}
      on.keydown={press_key(event)}
    >
      <Picture/>
      <Sky/>
      <Labels/>
    </div>
    <buttons.Buttons
      can_zoom_in={camera.zoom < camera.closest_zoom}
      can_zoom_out={camera.zoom > 1.0}
      on.zoom={camera.zoom_by(value)}
    />
  </div>
}

fn element_of(event: PointerEvent) -> Frame { Frame { width: event.width, height: event.height } }

fn position_under(x: F64, y: F64, event: PointerEvent) -> Position {
  layout.frame.position_under(x, y, element_of(event))
}

fn place_under(event: PointerEvent) -> sphere.Point? {
  camera.through.place_at(position_under(event.x, event.y, event))
}

fn post_under(event: PointerEvent) {
  place = place_under(event) else return
  position = position_under(event.x, event.y, event)
  window = layout.frame.shown_in(element_of(event))
  fieldwork.post_near(place, Click { position, through: camera.through, window })
}

fn post_at_center() {
  click = Click { position: Position.zero(), through: camera.through, window: layout.frame }
  fieldwork.post_near(camera.center, click)
}

fn press_key(event: KeyEvent) {
  // A key moves by a tenth of the size that it's given.
  motion = gestures.key(event, key_step * 10.0, key_step * 10.0) else return
  event.prevent_default()
  camera.nudge(vectors.vec2(motion.dx, motion.dy))
  camera.zoom_by(motion.scale)
}
