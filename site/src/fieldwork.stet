// The ways to post a lookout: by a click, from the notebook, or at a link's place.
import ./globe/atlas
import ./camera
import ./globe/crossings
import ./finds
import ./following
import ./keeping
import ./layout
import ./link { own_name, unnamed }
import ./posting { Post }
import ./reach { Click }
import ./globe/sphere { Point }
import ./wording { Name }

// Posts the lookout, at a crossing or a pin if the click reaches one and otherwise at `place`.
pub fn post_near(place: Point, click: Click) {
  marks = reach.marks(atlas.world.crossings, keeping.places)
  post_at(if click.nearest(marks) is some(found) { marks[found].place() } else { place })
}

// For a lookout that she chooses in the notebook.
pub fn visit(place: Point) {
  post_at(place)
  camera.center_on(place)
  layout.show_card()
}

// A lookout that's on a crossing's very shore finds it.
pub fn post_at(place: Point, name: Name? = none) {
  given = name else own_name(atlas.world, place)
  posting.set(Post { planet: atlas.seed, place, name: if given == unnamed { none } else { given } })
  following.stop()
  layout.show_card_unless_map_would_move()
  finds.record(crossings.standing_at(place, atlas.world.crossings) else return)
}
