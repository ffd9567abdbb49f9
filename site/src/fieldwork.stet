// What the viewer has done on this planet: where her lookout is, which crossings she has found, and
// which flock she's following.
import json { Json }
import storage
import widgets/toasts
import ./globe/atlas
import ./camera
import ./globe/crossings { Crossing }
import ./globe/flocks { Flock }
import ./keeping
import ./link { own_name, unnamed }
import ./globe/lookout { Tally }
import ./globe/migration { Flight }
import ./reach { Click }
import ./roster { Kept }
import ./globe/sphere { Point }
import ./wording { Name }

data Find { planet: u32, crossing: Text }
Find is Json

live finds = storage.slot("finds", List<Find>())

pub fn has_found(crossing: Crossing) -> Bool {
  @finds.value.has(Find { planet: atlas.seed, crossing: crossing.name })
}

pub live found = atlas.world.crossings.filter(crossing => has_found(crossing))

// Only a toast that has a button can be taken down early, which stopping this action does.
pub action show_hint() {
  restart if running

  _ = await toasts.show_with_button("Look at the very center of the map.", "OK", duration: 5s)
}

task drop_hint_on_leaving {
  restart on atlas.seed

  show_hint.stop()
}

pub data Post { planet: u32, name: Name, place: Point }

pub fn Post.to_keep(self) -> Kept {
  Kept { name: if @name == unnamed { sphere.coordinates(@place) } else { @name }, place: @place }
}

var last_post: Post? = none

// A lookout stays behind on its own planet. One that's kept has her name, however she came to it.
pub live post: Post? = match @last_post {
  some(last) if last.planet == atlas.seed => Post {
    ..last,
    name: keeping.kept.at(last.place)?.name else last.name,
  }
  else => none
}

pub live tally = match @post {
  some(here) => lookout.tally(here.place, atlas.flights)
  none => Tally { flights: [], hawks: 0 }
}

live in_sight = @tally.flights.map(i => atlas.flights[i])
pub live streams_in_sight = migration.streams(@in_sight)

// Posts the lookout, at a crossing or a pin if the click reaches one and otherwise at `place`.
pub fn post_near(place: Point, click: Click) {
  marks = reach.marks(atlas.world.crossings, keeping.places)
  post_at(if click.nearest(marks) is some(found) { marks[found].place() } else { place })
}

// A lookout that's on a crossing's very shore finds it.
pub fn post_at(place: Point, name: Name? = none) {
  crossing = atlas.world.crossings.first_where(other => other.shore == place)
  @last_post = Post { planet: atlas.seed, name: name else own_name(atlas.world, place), place }
  stop_following()

  // Scrolling the whole page would take the map from under her pointer.
  if not Window.matches_media(whole_page_scrolls) { Window.scroll_into_view("card") }
  record_find(crossing else return)
}

// This is style.css's query for the smallest windows.
const whole_page_scrolls = "(max-width: 639px) and (max-height: 539px)"

// For a lookout that she chooses in the notebook.
pub fn visit(place: Point) {
  post_at(place)
  camera.center_on(place)
  Window.scroll_into_view("card")
}

fn record_find(crossing: Crossing) {
  if has_found(crossing) { return }

  show_hint.stop()
  find = Find { planet: atlas.seed, crossing: crossing.name }
  @finds.change(all => all.push(find))
  is_last = @found.size == atlas.world.crossings.size
  ending = if is_last { ", and that’s every crossing on {atlas.world.name}!" } else { "." }
  toasts.show("You found {crossing.name}{ending}", kind: :success)
}

// Lets the posted lookout go on under her name for it, even once it's no longer kept.
pub fn hold_name() { @last_post = @post }

pub fn leave_post() { @last_post = none }

var chosen_flock: Flock? = none

pub live followed = atlas.flights.first_where(flight => flight.flock == @chosen_flock)

// The flights that the map draws attention to.
pub live featured: List<Flight> = match @followed {
  some(flight) => [flight]
  none => if @in_sight.is_empty() { atlas.flights } else { @in_sight }
}

pub fn follow(flock: Flock) {
  @chosen_flock = flock
  Window.scroll_into_view("card")
}

pub fn stop_following() { @chosen_flock = none }

// Her lookout and the flock that she's following, kept so that they can be put back.
pub type Watch { post: Post?, flock: Flock? }

pub live watch = Watch { post: @last_post, flock: @chosen_flock }

pub fn resume(earlier: Watch) {
  @last_post = earlier.post
  @chosen_flock = earlier.flock
}
