// What the viewer has done on this planet: where her lookout is, which crossings she has found, and
// which flock she's following.
import browser
import ./globe/atlas
import ./camera
import ./globe/crossings
import ./finds
import ./globe/flocks { Flock }
import ./keeping
import ./layout
import ./link { own_name, unnamed }
import ./globe/lookout { Tally }
import ./globe/migration { Flight }
import ./globe/notation
import ./reach { Click }
import ./roster { Kept }
import ./globe/sphere { Point }
import ./wording { Name }

pub data Post { planet: u32, name: Name, place: Point, was_kept: Bool = false }

pub fn Post.to_keep(self) -> Kept {
  has_name = @was_kept or @name != unnamed
  Kept { name: if has_name { @name } else { notation.coordinates(@place) }, place: @place }
}

fn Post.under_name_of(self, kept: Kept) -> Post { Post { ..self, name: kept.name, was_kept: true } }

var last_post: Post? = none

// A lookout that's kept has her name, however she came to it.
live named_post: Post? = match @last_post {
  some(last) if keeping.kept_on(last.planet).at(last.place) is some(kept) => {
    last.under_name_of(kept)
  }
  else => @last_post
}

// Her name stays on the card whichever tab removes the lookout, so that Keep undoes a slip.
task hold_name {
  restart on @named_post

  @last_post = @named_post
}

// A tab that was frozen wakes up to the newest list, so it never sees a name that was given and
// removed meanwhile. The browser still tells it of each save.
task hold_missed_name {
  window.on_storage(event => {
    last = @last_post else return
    @last_post = last.under_name_of(keeping.removed_by(event, last.planet, last.place) else return)
  })
}

// A lookout stays behind on its own planet.
pub live post: Post? = if @named_post?.planet == atlas.seed { @named_post } else { none }

pub live tally = match @post {
  some(here) => lookout.tally(here.place, atlas.flights)
  none => Tally { flights: [], hawks: 0 }
}

live in_sight = @tally.flights.map(i => atlas.flights[i])
pub live streams_in_sight = migration.streams(@in_sight)

// Posts the lookout, at a crossing or a pin if the click reaches one and otherwise at `place`.
pub fn post_near(place: Point, click: Click) {
  marks = reach.marks(atlas.world.crossings, keeping.places)
  post_at(if click.nearest(marks) is some(found) { marks[found].place() } else { place })
}

// A lookout that's on a crossing's very shore finds it.
pub fn post_at(place: Point, name: Name? = none) {
  @last_post = Post { planet: atlas.seed, name: name else own_name(atlas.world, place), place }

  // If this lookout was already posted, `named_post` doesn't change, so `hold_name` won't run.
  @last_post = @named_post
  stop_following()
  layout.show_card_unless_map_would_move()
  finds.record(crossings.standing_at(place, atlas.world.crossings) else return)
}

// For a lookout that she chooses in the notebook.
pub fn visit(place: Point) {
  post_at(place)
  camera.center_on(place)
  layout.show_card()
}

pub fn leave_post() { @last_post = none }

var chosen_flock: Flock? = none

pub live followed = atlas.flights.first_where(flight => flight.flock == @chosen_flock)

// The flights that the map draws attention to.
pub live featured: List<Flight> = match @followed {
  some(flight) => [flight]
  none => if @in_sight.is_empty() { atlas.flights } else { @in_sight }
}

pub fn follow(flock: Flock) {
  @chosen_flock = flock
  layout.show_card()
}

pub fn stop_following() { @chosen_flock = none }

// Her lookout and the flock that she's following, kept so that they can be put back.
pub type Watch { post: Post?, flock: Flock? }

pub live watch = Watch { post: @last_post, flock: @chosen_flock }

pub fn resume(earlier: Watch) {
  @last_post = earlier.post
  @chosen_flock = earlier.flock
}
