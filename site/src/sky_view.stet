// The flying hawks. They have a picture of their own, so that the map isn't repainted as they move.
import icons { Icon }
import ./birds
import ./camera
import ./layout
import ./spotlight

var is_flying = not camera.prefers_stillness()
var seconds = 0.0

task fly {
  run while @is_flying

  var last_frame = await Window.next_frame()
  loop {
    now = await Window.next_frame()

    // A hidden tab gets no frames, so a long gap counts as a short one.
    @seconds += min(now - last_frame, 100.0) / 1000.0
    last_frame = now
  }
}

pub view Sky() {
  <svg class="sky" viewBox={layout.frame.view_box()} aria-hidden="true">
    <path class="birds" d={birds.draw(spotlight.flights, @seconds, camera.through)}/>
  </svg>
}

pub view PauseButton() {
  <button class="ghost small" on.click={@is_flying = not @is_flying}>
    if @is_flying { <Icon name={icons.pause}/>"Pause" } else { <Icon name={icons.play}/>"Fly" }
  </button>
}
