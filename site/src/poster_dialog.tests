import test_tabs { BrowserTab, becomes_true, css, role, wait }
import vectors
import ./helpers {
  click_and_settle, find_by_hint, is_within, keep_crossings, kept_at, open_map, path_of, rename_to,
  rows_of, store_lookouts, strokes_in, strokes_of, window_sizes,
}
import ./lens { Frame, Lens }
import ./globe/lookout
import ./globe/planet
import ./projection { Position, Shape }
import ./readback { expect_inked, expect_land, expect_sight, expect_streams }
import ./saved_svg { elements_in, open_poster, paths_on, position_on, saved_svg, strokes_on }

with test_tabs

test "the poster is centered on the lookout, and has its count and every flock" {
  set_time_limit(120s)
  tab = open_map()
  open_poster(tab)
  tab.press("escape")
  usual_count = tab.texts(css(".count strong"))[0]
  tab.type("Cost of water", "2")
  tab.click(css("summary"))
  (names, sizes) = (tab.texts(css(".sum .name")), tab.texts(css(".sum .number")))
  count = tab.texts(css(".count strong"))[0]
  expect count != usual_count
  coordinates = tab.texts(css(".lookout hgroup p"))[0]

  tab.click("Make a poster")
  svg = saved_svg(tab)
  expect svg.contains(">{count} hawks<") and svg.contains("in {names.size} flocks<")
  expect svg.contains(coordinates) and svg.contains("1 km of sea costs 2 km of land")

  shown = tab.texts(css(".preview text"))
  expect shown.all(text => svg.contains(">{text}<"))
  roll_call = shown.filter(text => text.contains(" · ") and not text.starts_with("Planet no."))
  expect roll_call == List.filled_by(names.size, i => "{names[i]} · {sizes[i]}")
}

test "the lookout's circle is in the middle of the poster, in every projection" {
  set_time_limit(120s)
  tab = open_map()
  open_poster(tab)
  for choice in Projection.all {
    tab.type("Drawn as", choice.name)
    svg = saved_svg(tab)
    expect svg.contains("{choice.title} projection")
    expect strokes_in(paths_on(svg, "sight_edge")[0])[0].all(point => 5.0 < point.length() < 23.0)
  }
}

test "the land, the names, the routes and the homes are all rolled to put the lookout there" {
  set_time_limit(120s)
  world = planet.invent(2)
  (place, flights) = (world.crossings[0].shore, world.flights(10))
  seen = lookout.tally(place, flights).flights.map(i => flights[i])
  tab = open_map("/?planet=2")
  open_poster(tab)
  for choice in Projection.all {
    tab.type("Drawn as", choice.name)
    svg = saved_svg(tab)
    width = if choice is :plate_carree | :equal_earth { 1170.0 } else { 910.0 }
    through = Lens(Shape(choice), lens.facing(place), Frame { width, height: 890.0 })
    expect_land(strokes_on(svg, "land"), through, world.terrain)
    expect_streams(strokes_on(svg, "faint_stream"), through, flights)
    expect_streams(strokes_on(svg, "stream"), through, seen)
    edge = strokes_in(paths_on(svg, "sight_edge")[0])
    expect_sight(strokes_on(svg, "sight"), edge, through, place)

    summers = seen.filter_map(flight => through.position_of(flight.flock.summer.place))
    dots = strokes_on(svg, "summer")
    expect dots.size == summers.size
    for i, dot in dots { expect (dot[0] - summers[i]).length() < 0.1 }

    // The globe shows only some of the lands. A name is written at whole pixels.
    named = world.lands.filter_map(land => (land, try position_on(svg, land.name.upper_ascii())))
    expect if choice == :globe { named.size > 2 } else { named.size == world.lands.size }
    for (land, position) in named {
      inland = land.inland.filter_map(point => through.position_of(point))
      expect inland.any(other => (other - position).length() < 1.5)
    }

    for ink in ["sea", "land", "coast", "sight"] {
      expect path_of(tab, ".preview .ink-{ink}") == paths_on(svg, ink)[0]
    }
  }
}

test "a title is kept as plain text, and a blank one gives way to the lookout's name" {
  set_time_limit(120s)
  tab = open_map()
  open_poster(tab)
  name = tab.value("Title")
  tab.type("Title", "<b>Ann & me</b>")
  expect saved_svg(tab).contains(">&lt;b&gt;Ann &amp; me&lt;/b&gt;<")
  tab.type("Title", "bell\u{7}")
  expect not saved_svg(tab).has(7)
  tab.type("Title", "  ")
  expect saved_svg(tab).contains(">{name}<") and tab.downloads().last()?.name == "{name}.svg"
}

test "the PNG is a picture of 3000 by 4242" {
  set_time_limit(120s)
  tab = open_map()
  open_poster(tab)
  tab.type("Title", "Ann & me")
  tab.click("Save as PNG")
  expect becomes_true(30s, () => not tab.downloads().is_empty())
  png = tab.downloads()[0]
  expect png.name == "Ann & me.png" and png.body.size > 300_000
  expect png.body.be32(16) == 3000 and png.body.be32(20) == 4242
}

test "the poster draws boldly just the routes that the map does" {
  set_time_limit(120s)
  tab = open_map()
  click_and_settle(tab, "Plate carrée")
  open_poster(tab)
  tab.type("Drawn as", "plate_carree")
  on_poster = strokes_on(saved_svg(tab), "stream").size

  tab.press("escape")
  click_and_settle(tab, "Center here")
  expect on_poster > 0 and on_poster == strokes_of(tab, "stream").size
}

fn expect_lettered(words: poster.Words, attribute: fn(Str) -> Text?) {
  style = words.lettering
  names = ["x", "y", "font-size", "font-style", "letter-spacing", "fill", "stroke"]
  expect names.map(name => attribute(name) else "").join(" ")
    == "{words.x} {words.y} {words.size} {style.slant} {style.spacing} {style.color} {style.halo}"
}

test "at a lookout that's no crossing, the preview and the SVG both follow the poster's layout" {
  set_time_limit(120s)
  tab = open_map("/?planet=2")
  tab.focus(css(".surface"))
  for key in ["right", "right", "right", "enter"] { tab.press(key) }
  tab.click("Make a poster")
  svg = saved_svg(tab)
  expect svg.contains(">0.0°N 30.0°E, on the planet Norava<")
  expect elements_in(svg, "svg")[0].attribute("viewBox") == "-500 -650 1000 1414"
  expect tab.attribute(css(".preview"), "viewBox") == "-500 -650 1000 1414"

  world = planet.invent(2)
  place = sphere.at_degrees(0.0, 30.0)
  design = Design { title: "Your lookout", place, projection: :azimuthal, water_cost: 10 }
  sheet = design.lay_out(world, world.flights(10))
  (paths, texts) = (elements_in(svg, "path"), elements_in(svg, "text"))
  expect paths.size == sheet.layers.size == tab.count(css(".preview path"))
  for i, layer in sheet.layers {
    expect_inked(layer, name => paths[i].attribute(name))
    expect_inked(layer, name => tab.attribute(css(".preview path:nth-of-type({i + 1})"), name))
  }

  expect texts.size == sheet.words.size
  expect tab.texts(css(".preview text")) == sheet.words.map(words => words.text)
  for i, words in sheet.words {
    expect_lettered(words, name => texts[i].attribute(name))
    expect_lettered(words, name => tab.attribute(css(".preview text:nth-of-type({i + 1})"), name))
  }
}

test "a notice that's shown over the dialog stays on one line" {
  set_time_limit(120s)
  tab = open_map()
  open_poster(tab)
  expect tab.bounding_box(css(".toast", showing: "You found")).height < 50.0
}

fn sizes_of(tab: BrowserTab, selector: Str) -> List<(F64, F64)> {
  tab.bounding_boxes(css(selector)).map(box => (box.width.round(), box.height.round()))
}

test "the dialog's styles change the size of no part of a notice" {
  set_time_limit(120s)
  tab = open_map()
  (width, height) = each((1280, 800), (390, 800))
  tab.resize(width, height)
  open_poster(tab)
  over_dialog = sizes_of(tab, ".toast, .toast *")
  tab.press("escape")
  expect over_dialog == sizes_of(tab, ".toast, .toast *")
}

test "a title is still there after the dialog has been closed to turn the dial" {
  set_time_limit(120s)
  tab = open_map()
  open_poster(tab)
  tab.type("Title", "Where Ann saw her first kite")
  tab.press("escape")
  tab.type("Cost of water", "12")
  tab.click("Make a poster")
  expect tab.value("Title") == "Where Ann saw her first kite"
}

type Errand = close | follow_a_flock | leave_the_lookout | title_another | visit_a_planet

// Each of these leaves the poster of the first crossing, and ends back at that lookout.
fn run_errand(tab: BrowserTab, errand: Errand) {
  tab.click("Close")
  match errand {
    :close => return
    :follow_a_flock => {
      tab.click(css("summary"))
      tab.click("Barred kites")
    }
    :leave_the_lookout => tab.click("Leave this lookout")
    :title_another => {
      find_by_hint(tab, 2)
      tab.click("Make a poster")
      expect tab.value("Title") == "Selene Strait"
      tab.type("Title", "Another")
      tab.click("Close")
    }
    :visit_a_planet => {
      tab.click("New planet")
      tab.back()
    }
  }

  tab.click("Eskava Strait")
}

test "whatever she does in between, a lookout's poster is as she left it" {
  set_time_limit(120s)
  tab = open_map()
  open_poster(tab)
  tab.type("Title", "Mine")
  tab.type("Drawn as", "globe")
  as_left = tab.texts(css(".preview text"))
  expect as_left.has("Mine") and as_left.any(text => text.contains("Globe projection"))

  for errand in Errand.all {
    run_errand(tab, errand)
    tab.click("Make a poster")
    expect tab.texts(css(".preview text")) == as_left
  }
}

fn saved_png(tab: BrowserTab) -> List<u8> {
  before = tab.downloads().size
  tab.click("Save as PNG")
  expect becomes_true(30s, () => tab.downloads().size > before)
  tab.downloads()[before].body
}

test "two titles that look the same in the preview give the same PNG" {
  set_time_limit(120s)
  tab = open_map()
  open_poster(tab)
  tab.type("Title", "Ann and me")
  (shown, plain) = (tab.texts(css(".preview text")), saved_png(tab))
  tab.type("Title", "Ann      and  me")
  is_same_picture = saved_png(tab) == plain
  expect tab.texts(css(".preview text")) == shown and is_same_picture
}

fn expect_title_fits(tab: BrowserTab, title: Str) {
  tab.type("Title", title)
  words = tab.bounding_box(css(".preview text", text: title))
  expect is_within(words, tab.bounding_box(css(".preview .ink-gilt")))
}

test "a title of sixteen eagles stays inside the poster's border" {
  set_time_limit(120s)
  tab = open_map()
  open_poster(tab)
  expect_title_fits(tab, "🦅".repeat(16))
}

test "her name for a lookout fits too, as the starting title and in place of a blank one" {
  set_time_limit(120s)
  name = "﷽".repeat(40)
  tab = open_map()
  keep_crossings(tab, [1])
  rename_to(tab, name)
  tab.click("Make a poster")
  if each(false, true) { tab.type("Title", " ") }
  words = tab.bounding_box(css(".preview text", text: name))
  expect is_within(words, tab.bounding_box(css(".preview .ink-gilt")))
}

// The field takes 40 units of UTF-16, and an emoji is two of them.
test "a title of any length and alphabet stays inside the border, and a short one is large" {
  set_time_limit(120s)
  tab = open_map()
  open_poster(tab)
  for letter in ["i", "o", "W", "@", "Щ", "Ǆ", "鷹", "‱", "⟹", "﷽", "🦅"] {
    for count in [13, if letter == "🦅" { 20 } else { 40 }] {
      expect_title_fits(tab, letter.repeat(count))
    }
  }

  expect_title_fits(tab, "Ann 🦅")
  expect tab.attribute(css(".preview text", text: "Ann 🦅"), "font-size") == "66"
}

test "in a window of any size, the preview has the poster's proportions" {
  set_time_limit(120s)
  tab = open_map()
  open_poster(tab)
  (projection, proportion) = each(("azimuthal", 1.414), ("equal_earth", 0.707))
  tab.type("Drawn as", projection)
  for (width, height) in window_sizes {
    tab.resize(width, height)
    preview = tab.bounding_box(css(".preview"))
    expect (preview.height / preview.width).is_near(proportion, 0.01)
  }
}

test "a wide map spans four fifths of a landscape sheet, whose words are all clear of it" {
  set_time_limit(120s)
  tab = open_map()
  open_poster(tab)
  for projection in ["plate_carree", "equal_earth"] {
    tab.type("Drawn as", projection)
    file = elements_in(saved_svg(tab), "svg")[0]
    expect file.attribute("width") == "1414" and file.attribute("height") == "1000"
    expect file.attribute("viewBox") == "-707 -467 1414 1000"
    expect tab.attribute(css(".preview"), "viewBox") == "-707 -467 1414 1000"

    map = tab.bounding_box(css(".preview .ink-sea"))
    expect map.width >= 0.8 * tab.bounding_box(css(".preview")).width
    expect tab.texts(css(".preview text")).has("133,886 hawks")

    // Only the lands' names have an outline. The rest are six flocks and six other lines.
    boxes = tab.bounding_boxes(css(".preview text[stroke=none]"))
    expect boxes.size == 12
    for i, box in boxes {
      expect is_within(box, tab.bounding_box(css(".preview .ink-gilt"))) and not box.overlaps(map)
      expect not boxes[..i].any(other => other.overlaps(box))
    }
  }
}

test "either sheet has room for all 24 flocks, between the count and the small print" {
  world = planet.invent(2)
  flight = world.flights(10)[0]
  design = Design {
    title: "All",
    place: flight.stops[0],
    projection: each(Projection.all),
    water_cost: 10,
  }

  sheet = design.lay_out(world, List.filled(24, flight))
  lines = sheet.words[sheet.words.size - 26..]
  for words in lines[1..25] {
    expect words.text.starts_with(flight.flock.name)
      and lines[0].y + 20 < words.y < lines[25].y - 20
    expect words.x.abs() + 112 <= sheet.paper.width / 2 - 24
  }
}

// Gives the title that the poster had.
fn retitle(tab: BrowserTab, title: Str) -> Text {
  tab.click("Make a poster")
  before = tab.value("Title")
  tab.type("Title", title)
  tab.click("Close")
  before
}

test "two lookouts whose cards show the same coordinates have their own titles" {
  set_time_limit(120s)
  edge = "-0.5274356949637165_-0.8488783005123139_-0.03488866001248847"
  tab = open_map("/?planet=2&lookout={edge}&name=Edge&dial=10&projection=mercator")
  tab.click("Keep")
  tab.visit("/?planet=2&at=2.0S121.9W")
  tab.click("Keep")
  rename_to(tab, "Shore")
  expect rows_of(tab) == ["Edge 133,886 133,886", "Shore 0 0"]
  for (name, was, title) in [
    ("Edge", "Edge", "First"),
    ("Shore", "Shore", "Second"),
    ("Edge", "First", "First"),
    ("Shore", "Second", "Second"),
  ] {
    tab.click(role(:button, name))
    expect tab.texts(css("#card hgroup")) == ["{name} 2.0°S 121.9°W"]
    expect retitle(tab, title) == was
  }
}

test "however close two kept lookouts are, each keeps its own title" {
  set_time_limit(240s)

  // They're from a rounding error to a few kilometers apart, and the last two are one place that a
  // saved list has twice. They all have one name.
  apart = [0.0, 1e-13, 1e-9, 1e-5, 0.04].map(aside => sphere.at_degrees(-40.0, 10.0 + aside))
  places = apart.list() + [sphere.at_degrees(-70.0, 180.0), sphere.at_degrees(-70.0, -180.0)]
  tab = open_map()
  tab.click("Pause")
  store_lookouts(tab, kept_at(places))
  expect rows_of(tab) == List.filled(places.size, Text("Mine 0 0"))
  for is_first_round in [true, false] {
    for row in 1..=places.size {
      tab.click(css("tbody tr:nth-child({row}) button"))
      expect retitle(tab, "No. {row}") == if is_first_round { "Mine" } else { "No. {row}" }
    }
  }
}

test "one place has one title, however it's written and whether or not it's kept" {
  set_time_limit(120s)
  (at, north, east) = each(("70N180W", 70.0, 180.0), ("90N37.5W", 90.0, 0.0))
  tab = open_map("/?planet=2&at={at}")
  expect retitle(tab, "First") == "Your lookout"
  store_lookouts(tab, kept_at([sphere.at_degrees(north, east)]))
  tab.click("Lookouts")
  tab.click("Mine")
  expect retitle(tab, "Second") == "First"
  tab.click("Remove")
  expect retitle(tab, "Third") == "Second"
}
