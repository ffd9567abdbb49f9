// How the viewer is looking at the planet.
import ./layout
import ./lens { Lens, Turn }
import ./projection { Position, Projection, Shape }
import ./globe/sphere { Point }

pub const closest_zoom = 6.0

pub var projection = Projection.mercator
var shape = Shape(:mercator)
var turn = Turn.identity()
pub var zoom = 1.0

pub live through = Lens(@shape, @turn, layout.frame, zoom: @zoom)
pub live center = lens.center_of(@turn)

pub fn drag(from: Position, to: Position) {
  glide_to.stop()
  @turn = @through.dragged(@turn, from, to)
}

pub fn nudge(by: Position) {
  glide_to.stop()
  @turn = lens.nudged(@turn, by / @zoom)
}

pub fn zoom_by(factor: F64) { @zoom = (@zoom * factor).clamp(1.0, closest_zoom) }

pub fn center_on(place: Point) { glide_to(lens.facing(place)) }

pub action glide_to(target: Turn) {
  restart if running

  start = copy @turn
  var tween = Tween {}
  while not tween.is_over() {
    tween.advance(await Window.next_frame())
    @turn = start.slerp(target, tween.share())
  }
}

pub fn choose(next: Projection) {
  @projection = next
  reshape()
}

action reshape() {
  restart if running

  (from, to) = (copy @shape, Shape(@projection))
  var tween = Tween {}
  while not tween.is_over() {
    tween.advance(await Window.next_frame())
    @shape = from.blend(to, tween.share())
  }
}

// Unlike the other moves, this one takes no time.
pub fn cut_to(next: Projection, place: Point) {
  glide_to.stop()
  reshape.stop()
  @projection = next
  @shape = Shape(next)
  @turn = lens.facing(place)
}

pub fn prefers_stillness() -> Bool { Window.matches_media("(prefers-reduced-motion: reduce)") }

const tween_ms = 900.0

// The progress of an animation, which starts at the first frame that it's told of.
type Tween { start: F64? = none, progress: F64 = 0.0 }

fn Tween.advance(edit self, now: F64) {
  start = @start else now
  @start = start
  @progress = if prefers_stillness() { 1.0 } else { min((now - start) / tween_ms, 1.0) }
}

fn Tween.is_over(self) -> Bool { @progress >= 1.0 }

// It starts and ends gently.
fn Tween.share(self) -> F64 { @progress * @progress * (3.0 - 2.0 * @progress) }
