import test_tabs { BrowserTab, css, role }
import ./helpers {
  find_by_hint, kept_at, open_map, rename_to, retitle, rows_of, store_lookouts, window_sizes,
}
import ./globe/planet
import ./readback { expect_inked }
import ./saved_svg { elements_in, open_poster, saved_svg }

with test_tabs

test "a title is kept as plain text, and a blank one gives way to the lookout's name" {
  set_time_limit(120s)
  tab = open_map()
  open_poster(tab)
  name = tab.value("Title")
  tab.type("Title", "<b>Ann & me</b>")
  expect saved_svg(tab).contains(">&lt;b&gt;Ann &amp; me&lt;/b&gt;<")
  tab.type("Title", "bell\u{7}")
  expect not saved_svg(tab).has(7)
  tab.type("Title", "  ")
  expect saved_svg(tab).contains(">{name}<") and tab.downloads().last()?.name == "{name}.svg"
}

fn expect_lettered(words: poster.Words, attribute: fn(Str) -> Text?) {
  style = words.lettering
  names = ["x", "y", "font-size", "font-style", "letter-spacing", "fill", "stroke"]
  expect names.map(name => attribute(name) else "").join(" ")
    == "{words.x} {words.y} {words.size} {style.slant} {style.spacing} {style.color} {style.halo}"
}

test "at a lookout that's no crossing, the preview and the SVG both follow the poster's layout" {
  set_time_limit(120s)
  tab = open_map("/?planet=2")
  tab.focus(css(".surface"))
  for key in ["right", "right", "right", "enter"] { tab.press(key) }
  tab.click("Make a poster")
  svg = saved_svg(tab)
  expect svg.contains(">0.0°N 30.0°E, on the planet Norava<")
  expect elements_in(svg, "svg")[0].attribute("viewBox") == "-500 -650 1000 1414"
  expect tab.attribute(css(".preview"), "viewBox") == "-500 -650 1000 1414"

  world = planet.invent(2)
  place = sphere.at_degrees(0.0, 30.0)
  design = Design { title: "Your lookout", place, projection: :azimuthal, water_cost: 10 }
  sheet = design.lay_out(world, world.flights(10))
  (paths, texts) = (elements_in(svg, "path"), elements_in(svg, "text"))
  expect paths.size == sheet.layers.size == tab.count(css(".preview path"))
  for i, layer in sheet.layers {
    expect_inked(layer, name => paths[i].attribute(name))
    expect_inked(layer, name => tab.attribute(css(".preview path:nth-of-type({i + 1})"), name))
  }

  expect texts.size == sheet.words.size
  expect tab.texts(css(".preview text")) == sheet.words.map(words => words.text)
  for i, words in sheet.words {
    expect_lettered(words, name => texts[i].attribute(name))
    expect_lettered(words, name => tab.attribute(css(".preview text:nth-of-type({i + 1})"), name))
  }
}

test "a notice that's shown over the dialog stays on one line" {
  set_time_limit(120s)
  tab = open_map()
  open_poster(tab)
  expect tab.bounding_box(css(".toast", showing: "You found")).height < 50.0
}

fn sizes_of(tab: BrowserTab, selector: Str) -> List<(F64, F64)> {
  tab.bounding_boxes(css(selector)).map(box => (box.width.round(), box.height.round()))
}

test "the dialog's styles change the size of no part of a notice" {
  set_time_limit(120s)
  tab = open_map()
  (width, height) = each((1280, 800), (390, 800))
  tab.resize(width, height)
  open_poster(tab)
  over_dialog = sizes_of(tab, ".toast, .toast *")
  tab.press("escape")
  expect over_dialog == sizes_of(tab, ".toast, .toast *")
}

test "a title is still there after the dialog has been closed to turn the dial" {
  set_time_limit(120s)
  tab = open_map()
  open_poster(tab)
  tab.type("Title", "Where Ann saw her first kite")
  tab.press("escape")
  tab.type("Cost of water", "12")
  tab.click("Make a poster")
  expect tab.value("Title") == "Where Ann saw her first kite"
}

type Errand = close | follow_a_flock | leave_the_lookout | title_another | visit_a_planet

// Each of these leaves the poster of the first crossing, and ends back at that lookout.
fn run_errand(tab: BrowserTab, errand: Errand) {
  tab.click("Close")
  match errand {
    :close => return
    :follow_a_flock => {
      tab.click(css("summary"))
      tab.click("Barred kites")
    }
    :leave_the_lookout => tab.click("Leave this lookout")
    :title_another => {
      find_by_hint(tab, 2)
      tab.click("Make a poster")
      expect tab.value("Title") == "Selene Strait"
      tab.type("Title", "Another")
      tab.click("Close")
    }
    :visit_a_planet => {
      tab.click("New planet")
      tab.back()
    }
  }

  tab.click("Eskava Strait")
}

test "whatever she does in between, a lookout's poster is as she left it" {
  set_time_limit(120s)
  tab = open_map()
  open_poster(tab)
  tab.type("Title", "Mine")
  tab.type("Drawn as", "globe")
  as_left = tab.texts(css(".preview text"))
  expect as_left.has("Mine") and as_left.any(text => text.contains("Globe projection"))

  for errand in Errand.all {
    run_errand(tab, errand)
    tab.click("Make a poster")
    expect tab.texts(css(".preview text")) == as_left
  }
}

test "in a window of any size, the preview has the poster's proportions" {
  set_time_limit(120s)
  tab = open_map()
  open_poster(tab)
  (projection, proportion) = each(("azimuthal", 1.414), ("equal_earth", 0.707))
  tab.type("Drawn as", projection)
  for (width, height) in window_sizes {
    tab.resize(width, height)
    preview = tab.bounding_box(css(".preview"))
    expect (preview.height / preview.width).is_near(proportion, 0.01)
  }
}

test "two lookouts whose cards show the same coordinates have their own titles" {
  set_time_limit(120s)
  edge = "-0.5274356949637165_-0.8488783005123139_-0.03488866001248847"
  tab = open_map("/?planet=2&lookout={edge}&name=Edge&dial=10&projection=mercator")
  tab.click("Keep")
  tab.visit("/?planet=2&at=2.0S121.9W")
  tab.click("Keep")
  rename_to(tab, "Shore")
  expect rows_of(tab) == ["Edge 133,886 133,886", "Shore 0 0"]
  for (name, was, title) in [
    ("Edge", "Edge", "First"),
    ("Shore", "Shore", "Second"),
    ("Edge", "First", "First"),
    ("Shore", "Second", "Second"),
  ] {
    tab.click(role(:button, name))
    expect tab.texts(css("#card hgroup")) == ["{name} 2.0°S 121.9°W"]
    expect retitle(tab, title) == was
  }
}

test "however close two kept lookouts are, each keeps its own title" {
  set_time_limit(240s)

  // They're from a rounding error to a few kilometers apart, and the last two are one place that a
  // saved list has twice. They all have one name.
  apart = [0.0, 1e-13, 1e-9, 1e-5, 0.04].map(aside => sphere.at_degrees(-40.0, 10.0 + aside))
  places = apart.list() + [sphere.at_degrees(-70.0, 180.0), sphere.at_degrees(-70.0, -180.0)]
  tab = open_map()
  tab.click("Pause")
  store_lookouts(tab, kept_at(places))
  expect rows_of(tab) == List.filled(places.size, Text("Mine 0 0"))
  for is_first_round in [true, false] {
    for row in 1..=places.size {
      tab.click(css("tbody tr:nth-child({row}) button"))
      expect retitle(tab, "No. {row}") == if is_first_round { "Mine" } else { "No. {row}" }
    }
  }
}

test "one place has one title, however it's written and whether or not it's kept" {
  set_time_limit(120s)
  (at, north, east) = each(("70N180W", 70.0, 180.0), ("90N37.5W", 90.0, 0.0))
  tab = open_map("/?planet=2&at={at}")
  expect retitle(tab, "First") == "Your lookout"
  store_lookouts(tab, kept_at([sphere.at_degrees(north, east)]))
  tab.click("Lookouts")
  tab.click("Mine")
  expect retitle(tab, "Second") == "First"
  tab.click("Remove")
  expect retitle(tab, "Third") == "Second"
}

test "a title follows the lookout's name until she types one, which outlasts renaming and removal" {
  set_time_limit(120s)
  tab = open_map("/?planet=2&at=30N122W")
  tab.click("Keep")
  rename_to(tab, "Ridge")
  tab.click("Make a poster")
  expect tab.value("Title") == "Ridge"
  tab.click("Close")
  rename_to(tab, "Spur")
  expect retitle(tab, "Dawn") == "Spur"

  rename_to(tab, "Crest")
  tab.click("Remove")
  expect retitle(tab, "  ") == "Dawn"
  tab.click("Make a poster")
  expect saved_svg(tab).contains(">Crest<") and tab.downloads().last()?.name == "Crest.svg"
}
