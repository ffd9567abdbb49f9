import url
import ./globe/lookout
import ./globe/sphere { at_degrees }

fn usual_link(place: Point, name: Name = "Your lookout") -> Link {
  Link { planet: 2, place, name, water_cost: 10, projection: :mercator }
}

fn Link.copied(self, world: Planet) -> Text {
  @address(world, locating.short_text_for(world, @place))
}

fn query_in(address: Str) -> Query {
  parts = Map.of(url.parse_query(address.cut('?').1 else ""), part => (part.name, part.value))
  Query {
    planet: parts.get("planet"),
    lookout: parts.get("lookout"),
    at: parts.get("at"),
    name: parts.get("name"),
    dial: parts.get("dial"),
    projection: parts.get("projection"),
  }
}

test "a crossing's name is left out only on that very crossing" {
  world = planet.invent(2)
  (eskava, beside) = (world.crossings[0].shore, at_degrees(23.0, -117.7))
  short = "/?planet=2&at=23.0N117.7W"
  expect usual_link(eskava, name: "Eskava Strait").copied(world) == short
  expect usual_link(eskava).copied(world) == short and usual_link(beside).copied(world) == short
  expect usual_link(eskava, name: "Selene Strait").copied(world) == "{short}&name=Selene%20Strait"
  expect usual_link(beside, name: "Eskava Strait").copied(world) == "{short}&name=Eskava%20Strait"
}

test "a short link writes a name just as a long one does" {
  world = planet.invent(2)
  ascii = List.filled_by(95, i => "a{Char(u8(32 + i))}z")
  for typed in ascii + ["..", "100%25", "鷹🦅", "23.0°N 117.7°W"] {
    shared = usual_link(world.crossings[0].shore, name: typed)
    written = shared.copied(world).cut_text("&name=").1 else panic("it has a name")
    expect "{shared.long_address()}".contains("&name={written}&dial=")
  }
}

test "a link is long just if its coordinates see other flocks, if only at one setting" {
  world = planet.invent(2)

  // Each of these parts from the place just east of it at one setting: 1, 10 and 20.
  (north, east, at) =
    each((44.6, -35.7, "44.6N35.7W"), (23.2, 58.8, "23.2N58.8E"), (-22.9, -54.0, "22.9S54.0W"))
  expect usual_link(at_degrees(north, east - 0.04)).copied(world) == "/?planet=2&at={at}"
  beyond = usual_link(at_degrees(north, east + 0.04))
  expect beyond.copied(world)
    == "/?planet=2&lookout={notation.exact_text(beyond.place)}"
      + "&name=Your%20lookout&dial=10&projection=mercator"
}

test "beside a crossing, a link is long if the crossing sees other flocks" {
  // Oressa Narrows sees 54,470 hawks, and the point at its coordinates only 36,587.
  world = planet.invent(55)
  oressa =
    world.crossings.first_where(other => other.name == "Oressa Narrows") else panic("it's there")
  on_shore = Link { ..usual_link(oressa.shore), planet: 55 }
  expect on_shore.copied(world) == "/?planet=55&at=33.5N19.2W"
  expect Link { ..on_shore, place: at_degrees(33.5, -19.2) }.copied(world).contains("&lookout=")
}

test "at the edge of sight, a link sees its lookout's flocks whatever the visitor has kept" {
  set_time_limit(120s)
  world = planet.invent(2)
  (north, east) = each((44.6, -35.7), (-12.1, 39.2), (-19.4, -32.1))
  places = [0.04, -0.04, 0.0, 0.02].map(aside => at_degrees(north, east + aside))
  every_setting = List.filled_by(20, i => world.flights(i + 1))
  for place in places {
    query = query_in(usual_link(place).copied(world))
    for first in 0..=places.size {
      opened = query.link(world, places[first..]) else panic("it was just written")
      for flights in every_setting {
        expect lookout.tally(opened.place, flights) == lookout.tally(place, flights)
      }
    }
  }
}
