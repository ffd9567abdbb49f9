import test_tabs { BrowserTab, css }
import ./helpers {
  click_and_settle, is_within, keep_crossings, open_map, path_of, rename_to, strokes_in, strokes_of,
}
import ./globe/planet
import ./readback { expect_land, expect_sight, expect_streams }
import ./saved_svg { elements_in, open_poster, paths_on, position_on, saved_svg, strokes_on }

with test_tabs

test "the poster is centered on the lookout, and has its count and every flock" {
  set_time_limit(120s)
  tab = open_map()
  open_poster(tab)
  tab.press("escape")
  usual_count = tab.texts(css(".count strong"))[0]
  tab.type("Cost of water", "2")
  tab.click(css("summary"))
  (names, sizes) = (tab.texts(css(".sum .name")), tab.texts(css(".sum .number")))
  count = tab.texts(css(".count strong"))[0]
  expect count != usual_count
  coordinates = tab.texts(css(".lookout hgroup p"))[0]

  tab.click("Make a poster")
  svg = saved_svg(tab)
  expect svg.contains(">{count} hawks<") and svg.contains("in {names.size} flocks<")
  expect svg.contains(coordinates) and svg.contains("1 km of sea costs 2 km of land")

  shown = tab.texts(css(".preview text"))
  expect shown.all(text => svg.contains(">{text}<"))
  roll_call = shown.filter(text => text.contains(" · ") and not text.starts_with("Planet no."))
  expect roll_call == List.filled_by(names.size, i => "{names[i]} · {sizes[i]}")
}

test "the lookout's circle is in the middle of the poster, in every projection" {
  set_time_limit(120s)
  tab = open_map()
  open_poster(tab)
  for choice in Projection.all {
    tab.type("Drawn as", choice.name)
    svg = saved_svg(tab)
    expect svg.contains("{choice.title} projection")
    expect strokes_in(paths_on(svg, "sight_edge")[0])[0].all(point => 5.0 < point.length() < 23.0)
  }
}

test "the land, the names, the routes and the homes are all rolled to put the lookout there" {
  set_time_limit(120s)
  world = planet.invent(2)
  (place, flights) = (world.crossings[0].shore, world.flights(10))
  seen = lookout.tally(place, flights).flights.map(i => flights[i])
  tab = open_map("/?planet=2")
  open_poster(tab)
  for choice in Projection.all {
    tab.type("Drawn as", choice.name)
    svg = saved_svg(tab)
    width = if choice is :plate_carree | :equal_earth { 1170.0 } else { 910.0 }
    through = Lens(Shape(choice), lens.facing(place), Frame { width, height: 890.0 })
    expect_land(strokes_on(svg, "land"), through, world.terrain)
    expect_streams(strokes_on(svg, "faint_stream"), through, flights)
    expect_streams(strokes_on(svg, "stream"), through, seen)
    edge = strokes_in(paths_on(svg, "sight_edge")[0])
    expect_sight(strokes_on(svg, "sight"), edge, through, place)

    summers = seen.filter_map(flight => through.position_of(flight.flock.summer.place))
    dots = strokes_on(svg, "summer")
    expect dots.size == summers.size
    for i, dot in dots { expect (dot[0] - summers[i]).length() < 0.1 }

    // The globe shows only some of the lands. A name is written at whole pixels.
    named = world.lands.filter_map(land => (land, try position_on(svg, land.name.upper_ascii())))
    expect if choice == :globe { named.size > 2 } else { named.size == world.lands.size }
    for (land, position) in named {
      inland = land.inland.filter_map(point => through.position_of(point))
      expect inland.any(other => (other - position).length() < 1.5)
    }

    for ink in ["sea", "land", "coast", "sight"] {
      expect path_of(tab, ".preview .ink-{ink}") == paths_on(svg, ink)[0]
    }
  }
}

test "the poster draws boldly just the routes that the map does" {
  set_time_limit(120s)
  tab = open_map()
  click_and_settle(tab, "Plate carrée")
  open_poster(tab)
  tab.type("Drawn as", "plate_carree")
  on_poster = strokes_on(saved_svg(tab), "stream").size

  tab.press("escape")
  click_and_settle(tab, "Center here")
  expect on_poster > 0 and on_poster == strokes_of(tab, "stream").size
}

fn expect_title_fits(tab: BrowserTab, title: Str) {
  tab.type("Title", title)
  words = tab.bounding_box(css(".preview text", text: title))
  expect is_within(words, tab.bounding_box(css(".preview .ink-gilt")))
}

test "a title of sixteen eagles stays inside the poster's border" {
  set_time_limit(120s)
  tab = open_map()
  open_poster(tab)
  expect_title_fits(tab, "🦅".repeat(16))
}

test "her name for a lookout fits too, as the starting title and in place of a blank one" {
  set_time_limit(120s)
  name = "﷽".repeat(40)
  tab = open_map()
  keep_crossings(tab, [1])
  rename_to(tab, name)
  tab.click("Make a poster")
  if each(false, true) { tab.type("Title", " ") }
  words = tab.bounding_box(css(".preview text", text: name))
  expect is_within(words, tab.bounding_box(css(".preview .ink-gilt")))
}

// The field takes 40 units of UTF-16, and an emoji is two of them.
test "a title of any length and alphabet stays inside the border, and a short one is large" {
  set_time_limit(120s)
  tab = open_map()
  open_poster(tab)
  for letter in ["i", "o", "W", "@", "Щ", "Ǆ", "鷹", "‱", "⟹", "﷽", "🦅"] {
    for count in [13, if letter == "🦅" { 20 } else { 40 }] {
      expect_title_fits(tab, letter.repeat(count))
    }
  }

  expect_title_fits(tab, "Ann 🦅")
  expect tab.attribute(css(".preview text", text: "Ann 🦅"), "font-size") == "66"
}

test "a wide map spans four fifths of a landscape sheet, whose words are all clear of it" {
  set_time_limit(120s)
  tab = open_map()
  open_poster(tab)
  for projection in ["plate_carree", "equal_earth"] {
    tab.type("Drawn as", projection)
    file = elements_in(saved_svg(tab), "svg")[0]
    expect file.attribute("width") == "1414" and file.attribute("height") == "1000"
    expect file.attribute("viewBox") == "-707 -467 1414 1000"
    expect tab.attribute(css(".preview"), "viewBox") == "-707 -467 1414 1000"

    map = tab.bounding_box(css(".preview .ink-sea"))
    expect map.width >= 0.8 * tab.bounding_box(css(".preview")).width
    expect tab.texts(css(".preview text")).has("133,886 hawks")

    // Only the lands' names have an outline. The rest are six flocks and six other lines.
    boxes = tab.bounding_boxes(css(".preview text[stroke=none]"))
    expect boxes.size == 12
    for i, box in boxes {
      expect is_within(box, tab.bounding_box(css(".preview .ink-gilt"))) and not box.overlaps(map)
      expect not boxes[..i].any(other => other.overlaps(box))
    }
  }
}

test "either sheet has room for all 24 flocks, between the count and the small print" {
  world = planet.invent(2)
  flight = world.flights(10)[0]
  design = Design {
    title: "All",
    place: flight.stops[0],
    projection: each(Projection.all),
    water_cost: 10,
  }

  sheet = design.lay_out(world, List.filled(24, flight))
  lines = sheet.words[sheet.words.size - 26..]
  for words in lines[1..25] {
    expect words.text.starts_with(flight.flock.name)
      and lines[0].y + 20 < words.y < lines[25].y - 20
    expect words.x.abs() + 112 <= sheet.paper.width / 2 - 24
  }
}
