// How the viewer is looking at the planet.
import ./lens { Frame, Lens }
import ./projection { Projection, Shape }

pub var projection = Projection.mercator
var shape = Shape(:mercator)

pub var frame = Frame { width: 1000.0, height: 720.0 }
pub live through = Lens(@shape, lens.facing(lens.front), @frame)

pub fn choose(next: Projection) {
  @projection = next
  reshape()
}

action reshape() {
  restart if running

  (from, to) = (copy @shape, Shape(@projection))
  var tween = Tween {}
  while not tween.is_over() {
    tween.advance(await Window.next_frame())
    @shape = from.blend(to, tween.share())
  }
}

pub fn prefers_stillness() -> Bool { Window.matches_media("(prefers-reduced-motion: reduce)") }

const tween_ms = 900.0

// The progress of an animation, which starts at the first frame that it's told of.
type Tween { start: F64? = none, progress: F64 = 0.0 }

fn Tween.advance(edit self, now: F64) {
  start = @start else now
  @start = start
  @progress = if prefers_stillness() { 1.0 } else { min((now - start) / tween_ms, 1.0) }
}

fn Tween.is_over(self) -> Bool { @progress >= 1.0 }

// It starts and ends gently.
fn Tween.share(self) -> F64 { @progress * @progress * (3.0 - 2.0 * @progress) }
