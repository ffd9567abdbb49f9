// Makes a link to a lookout, and opens the one that's in the page's address.
import browser
import router
import widgets/toasts
import ./globe/atlas
import ./camera
import ./fieldwork
import ./keeping
import ./link { Link, Query }
import ./posting { Post }

var origin = window.origin

pub fn link_to(post: Post, short_text: Text?) -> Text {
  shared = Link {
    planet: post.planet,
    place: post.place,
    name: post.heading(),
    water_cost: atlas.water_cost,
    projection: camera.projection,
  }

  "{@origin}{shared.address(atlas.world, short_text)}"
}

pub live query = Query {
  planet: router.query("planet"),
  lookout: router.query("lookout"),
  at: router.query("at"),
  name: router.query("name"),
  dial: router.query("dial"),
  projection: router.query("projection"),
}

pub fn open_link() {
  if @query.is_plain() { return }
  shared = @query.link(atlas.world, keeping.places) else {
    toasts.show(
      "This link is damaged, so its lookout can’t be shown.",
      kind: :warning,
      duration: 10s,
    )
    return
  }

  atlas.set_water_cost(shared.water_cost)
  camera.cut_to(shared.projection, shared.place)
  fieldwork.post_at(shared.place, name: shared.name)
}
