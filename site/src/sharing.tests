import test_tabs { BrowserTab, css, wait }
import ./copying { Copier }
import ./helpers {
  card_of, center_of, click_and_settle, click_at, keep_crossings, kept_at, lens_on, open_map,
  path_of, rename_to, rows_of, store_lookouts, strokes_in,
}
import ./globe/lookout
import ./globe/planet
import ./globe/sphere { Point }

with test_tabs

// Links that people have sent have to go on working.
const eskava = "-0.4273959955534929_-0.8154307693285048_0.3903912440323956"
const kettle = "/?planet=2&lookout={eskava}&name=Kettle%20%26%20Co.%20%231&dial=3&projection=globe"
const ridge = "-0.4584002554950882_-0.7344491942442514_0.5004533812814214"
const long_ridge = "/?planet=2&lookout={ridge}&name=Ridge&dial=10&projection=mercator"

const short_eskava = "/?planet=2&at=23.0N117.7W"
const short_kettle = "{short_eskava}&name=Kettle%20%26%20Co.%20%231&dial=3&projection=globe"

const notice = "This link is damaged, so its lookout can’t be shown."

fn setting_of(tab: BrowserTab) -> Text {
  titles = tab.texts(css(".caption b, .notebook h2")).join(" ")
  "{titles} at {center_of(tab)}, dial {tab.value("Cost of water")}"
}

test "a link opens its planet, dial, projection and lookout, and finds a crossing but keeps nothing" {
  set_time_limit(120s)
  tab = open_map(each(kettle, short_kettle))
  for _ in 0..2 {
    expect setting_of(tab) == "Globe. Norava at 23.0°N 117.7°W, dial 3"
    expect strokes_in(path_of(tab, ".ink-sea"))[0].all(point => point.length() < 353.0)
    expect card_of(tab) == "Kettle & Co. #1, 138,379, Keep" and tab.is_visible("In 5 flocks")
    expect tab.is_visible("1 of 7") and not tab.is_visible(notice)
    expect tab.stored(:local, "lookouts") is none
    tab.reload()
  }

  tab.click("Keep")
  expect rows_of(tab) == ["Kettle & Co. #1 138,379 138,379"]
}

test "a visitor who has kept that very place sees her own name" {
  set_time_limit(120s)
  tab = open_map()
  keep_crossings(tab, [1])
  rename_to(tab, "Home")
  tab.visit(each(kettle, short_kettle))
  expect card_of(tab) == "Home, 138,379, Remove" and rows_of(tab) == ["Home 138,379 138,379"]
}

test "a damaged link opens the planet as a plain one would, and says so" {
  set_time_limit(120s)
  (part, damage) = each(
    ("dial=3", "dial=21"),
    ("dial=3", "dial=0"),
    ("dial=3", "dial=3.5"),
    ("&dial=3", ""),
    ("=globe", "=glo"),
    ("&projection=globe", ""),
    ("planet=2", "planet=mars"),
    ("lookout=", "lookout=x"),
    ("lookout=-0.", "lookout=-1."),
    ("&lookout=", "&other="),
    ("name=", "name=%20&other="),
    ("Kettle", "KettleKettleKettleKettleKettle12"),
  )
  tab = open_map(kettle.replace(part, damage))
  expect setting_of(tab) == "Mercator. Norava at 0.0°N 0.0°E, dial 10" and tab.is_visible(notice)
  expect tab.is_visible("Where do the hawks cross?") and tab.stored_keys(:local).is_empty()
}

test "a short link's parts come in any order, and those left out have their usual values" {
  set_time_limit(120s)
  tab = open_map(short_eskava)
  expect setting_of(tab) == "Mercator. Norava at 23.0°N 117.7°W, dial 10"
  expect card_of(tab) == "Eskava Strait, 133,886, Keep" and tab.is_visible("In 6 flocks")
  expect tab.is_visible("1 of 7") and tab.stored(:local, "lookouts") is none

  tab.visit("/?dial=1&at=0n0e&planet=2")
  expect setting_of(tab) == "Mercator. Norava at 0.0°N 0.0°E, dial 1"
  expect card_of(tab) == "Your lookout, 7,164, Keep"
  tab.click("In 1 flock")
  expect tab.texts(css(".lookout .name")) == ["Ochre harriers"]

  tab.visit("/?planet=7&at=9.2n45w&projection=equal_earth")
  expect setting_of(tab) == "Equal Earth. Selmere at 9.2°N 45.0°W, dial 10"
  expect card_of(tab) == "Orvan Passage, 123,528, Keep" and tab.is_visible("In 11 flocks")
  expect tab.is_visible("1 of 7")
}

test "a short link opens a kept lookout with its coordinates, and changes nothing that's kept" {
  set_time_limit(120s)
  (tab, visitor) = (open_map(long_ridge), open_map(browser: "visitor"))
  expect card_of(tab) == "Ridge, 133,886, Keep" and center_of(tab) == "30.0°N 122.0°W"
  tab.click("Keep")
  saved = tab.stored(:local, "lookouts")
  for (address, name) in [
    ("/?planet=2&at=30.0N122.0W&name=Ridge", "Ridge"),
    ("/?planet=2&at=30N122W", "Your lookout"),
    ("/?planet=2&at=30N122W&name=Theirs", "Theirs"),
  ] {
    tab.visit(address)
    expect card_of(tab) == "Ridge, 133,886, Remove" and rows_of(tab) == ["Ridge 133,886 133,886"]
    expect tab.stored(:local, "lookouts") == saved
    visitor.visit(address)
    expect card_of(visitor) == "{name}, 133,886, Keep" and visitor.stored_keys(:local).is_empty()
  }

  tab.visit("/?planet=7&at=30N122W")
  expect card_of(tab).starts_with("Your lookout") and card_of(tab).ends_with("Keep")
}

test "a long link opens its very place, whatever shares its coordinates or is added to it" {
  set_time_limit(120s)
  tab = open_map()
  store_lookouts(tab, kept_at([sphere.at_degrees(30.0, -122.0)]))
  tab.visit("{long_ridge}{each("", "&at=23.0N117.7W", "&at=noon")}")
  expect card_of(tab) == "Ridge, 133,886, Keep" and center_of(tab) == "30.0°N 122.0°W"
}

test "a damaged short link opens the planet as a plain one would, and says so" {
  set_time_limit(120s)
  tab = open_map(
    each(
      "/?planet=2&at=90.1N0.0E",
      "/?planet=2&at=0.0N180.1W",
      "/?planet=2&at=-23.0N117.7W",
      "/?planet=2&at=23.0N117.7",
      "/?planet=2&at=",
      "/?at=23.0N117.7W",
      "/?planet=mars&at=23.0N117.7W",
      "{short_eskava}&dial=21",
      "{short_eskava}&dial=",
      "{short_eskava}&name=",
      "{short_eskava}&dial=3&projection=glo",
      "{short_eskava}&lookout=x",
    )
  )
  expect setting_of(tab) == "Mercator. Norava at 0.0°N 0.0°E, dial 10" and tab.is_visible(notice)
  expect tab.is_visible("Where do the hawks cross?") and tab.stored_keys(:local).is_empty()
}

test "a short link can open a lookout at a pole" {
  tab = open_map("/?planet=2&at=90S180W")
  expect tab.texts(css(".lookout hgroup > *")) == ["Your lookout", "90.0°S 180.0°W"]
  expect center_of(tab).starts_with("90.0°S") and not tab.is_visible(notice)
}

test "a plain link has no lookout and no notice" {
  tab = open_map(each("/?planet=7", "/?planet=7&from=mail"))
  expect setting_of(tab) == "Mercator. Selmere at 0.0°N 0.0°E, dial 10"
  expect tab.is_visible("Where do the hawks cross?") and not tab.is_visible(notice)
}

test "New planet leaves a link's lookout behind, and Back returns to it" {
  set_time_limit(120s)
  tab = open_map(kettle)
  click_and_settle(tab, "New planet")
  expect tab.is_visible("Where do the hawks cross?") and not tab.is_visible(notice)
  expect not tab.address().has('&')
  tab.back()
  expect card_of(tab) == "Kettle & Co. #1, 138,379, Keep" and center_of(tab) == "23.0°N 117.7°W"
}

test "Back to a short link puts back the dial and the projection that it leaves out" {
  set_time_limit(120s)
  tab = open_map(short_eskava)
  tab.type("Cost of water", "3")
  click_and_settle(tab, "Globe")
  click_and_settle(tab, "New planet")
  tab.back()
  expect setting_of(tab) == "Mercator. Norava at 23.0°N 117.7°W, dial 10"
  expect card_of(tab) == "Eskava Strait, 133,886, Keep"
}

// The link's path and query.
fn copy_link(tab: BrowserTab) -> Text {
  tab.click("Copy link")
  (site, some(rest)) = (tab.copied() else "").cut('?') else panic("that's no link")
  expect site.starts_with("http") and site.ends_with("/")
  "/?{rest}"
}

test "a copied link has her name for the lookout, the dial and the projection" {
  set_time_limit(120s)
  tab = open_map()
  keep_crossings(tab, [1])
  expect copy_link(tab) == short_eskava
  rename_to(tab, "  Kettle   & Co. #1 ")
  tab.type("Cost of water", "3")
  tab.click("Globe")
  expect copy_link(tab) == short_kettle and tab.is_visible("Link copied.")
}

test "a link that was typed, or is long, is copied in its short form" {
  set_time_limit(120s)
  tab = open_map("/?dial=1&at=0n0e&planet=2")
  expect copy_link(tab) == "/?planet=2&at=0.0N0.0E&dial=1"
  tab.visit(long_ridge)
  tab.click("Keep")
  expect copy_link(tab) == "/?planet=2&at=30.0N122.0W&name=Ridge"
}

test "a great crossing on the date line opens from its other side, and is copied from its own" {
  set_time_limit(120s)
  tab = open_map("/?planet=97&at=12.9S180W")
  expect tab.texts(css("#card hgroup")) == ["Kelmere Strait 12.9°S 180.0°E"]
  expect card_of(tab) == "Kelmere Strait, 28,678, Keep" and tab.is_visible("In 2 flocks")
  expect tab.count(css(".found")) == 1 and copy_link(tab) == "/?planet=97&at=12.9S180.0E"
}

test "a lookout whose coordinates see other flocks gets a long link, which shows a visitor its own" {
  set_time_limit(120s)
  (tab, visitor) = (open_map(), open_map(browser: "visitor"))
  store_lookouts(tab, kept_at([sphere.at_degrees(-32.5, -59.46)]))
  expect rows_of(tab) == ["Mine 15,858 15,858"]
  tab.click("Mine")
  visitor.visit(copy_link(tab))
  expect visitor.address().contains("&lookout=") and card_of(visitor) == "Mine, 15,858, Keep"

  // The link of a lookout at those very coordinates isn't taken over by the one that she has kept.
  visitor.visit("/?planet=2&at=32.5S59.5W")
  expect card_of(visitor) == "Your lookout, 0, Keep"
  tab.visit(copy_link(visitor))
  expect tab.address() == "/?planet=2&at=32.5S59.5W" and card_of(tab) == "Your lookout, 0, Keep"
}

test "a visitor sees the same card, for a lookout that's posted mid-glide or has any name" {
  set_time_limit(120s)
  (tab, visitor) = (open_map("/?planet=7"), open_map(browser: "visitor"))
  tab.click("Hint for crossing 1")
  wait(600ms)
  tab.press("enter")
  visitor.visit(copy_link(tab))
  expect visitor.is_visible("Your lookout")
    and visitor.texts(css("#card")) == tab.texts(css("#card"))

  tab.click("Keep")
  for name in ["1+1 = 100%25?", "a&dial=21#x", "<b>鷹🦅</b>", ".."] {
    rename_to(tab, name)
    visitor.visit(copy_link(tab))
    expect visitor.texts(css("#card h3")) == [Text(name)]
  }
}

// Two places that are a rounding error apart, of which only the first sees all of Eskava's flocks.
fn edge_of_sight() -> List<Point> {
  world = planet.invent(2)
  flights = world.flights(10)
  var inside = -117.7, outside = -125.0
  for _ in 0..60 {
    middle = (inside + outside) / 2.0
    sees_all = lookout.tally(sphere.at_degrees(23.0, middle), flights).hawks == 133_886
    if sees_all { inside = middle } else { outside = middle }
  }

  [sphere.at_degrees(23.0, inside), sphere.at_degrees(23.0, outside)]
}

type Way = row | pin | link

test "at the very edge of sight, a lookout that's reopened in any way sees what it saw" {
  set_time_limit(240s)
  (world, place) = (planet.invent(2), edge_of_sight()[each(0, 1)])
  tab = open_map()
  store_lookouts(tab, kept_at([place]))
  for way in Way.all {
    match way {
      :row => {
        tab.click("Lookouts")
        tab.click("Mine")

        // From here on, what's saved is the page's own writing.
        rename_to(tab, "Edge")
      }
      :pin => {
        tab.reload()
        click_at(tab, lens_on(:mercator).position_of(place) else panic("it's in view"))
      }
      :link => tab.visit(copy_link(tab))
    }

    for cost in 1..=20 {
      tab.type("Cost of water", "{cost}")
      hawks = lookout.tally(place, world.flights(cost)).hawks
      expect card_of(tab) == "Edge, {hawks.with_commas()}, Remove"
    }
  }
}

type RefusingCopier {}

RefusingCopier is Copier {
  fn write(self, _text: Str) -> Copier.write { :refused }
}

test "if the browser won't copy, the link is shown, and is never out of date"
    with Copier = RefusingCopier {} {
  set_time_limit(120s)
  tab = open_map(kettle)
  tab.resize(320, 568)
  tab.press_in("Copy link", "enter")
  expect tab.is_focused(css("#link")) and tab.value(css("#link")).ends_with(short_kettle)
  expect not tab.is_visible("Link copied.") and not tab.overflows_horizontally(css(".lookout"))
  tab.type("Cost of water", "4")
  expect tab.value(css("#link")).ends_with(short_kettle.replace("dial=3", "dial=4"))
  for key in ["left", "left", "enter"] { tab.press_in(css(".surface"), key) }
  expect tab.count(css("#link")) == 0
}
