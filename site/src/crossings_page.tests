import test_tabs { css, open_blank_tab, wait }
import ./helpers { click_and_settle, load_map, open_map }
import ./globe/samples { crossings_of_planet_2 }

// The page runs as JavaScript, and planet.tests doesn't.
test "the page gives the same crossings, and knows the finds that were saved earlier"
    with test_tabs {
  set_time_limit(120s)
  names = crossings_of_planet_2.map(line => Text(line.cut(',').0))
  finds = names.map(name => "\{\"planet\":2,\"crossing\":\"{name}\"}")
  tab = open_blank_tab()
  tab.store(:local, "finds", "[{finds.join(",")}]")
  load_map(tab, "/?planet=2")
  expect tab.is_visible("Norava") and tab.is_visible("7 of 7")

  for i, name in names {
    click_and_settle(tab, name)
    card =
      [".lookout h3", ".lookout hgroup p", ".count strong"].flat_map(part => tab.texts(css(part)))
    expect card.join(", ") == crossings_of_planet_2[i]
    expect tab.texts(css(".center span")) == [card[1]]
  }
}

// Planet 845 still has a Falene Narrows, and planet 82 has a Yarava Strait but no Yarava Narrows.
test "a saved find opens by its name, and is ignored if its planet has no such name"
    with test_tabs {
  set_time_limit(120s)
  tab = open_blank_tab()
  tab.store(
    :local,
    "finds",
    `[{"planet":845,"crossing":"Falene Narrows"},{"planet":82,"crossing":"Yarava Narrows"}]`,
  )
  load_map(tab, "/?planet=845")
  expect tab.is_visible("1 of 7") and tab.texts(css(".found button")) == ["Falene Narrows"]
  tab.visit("/?planet=82")
  expect tab.is_visible("0 of 7") and tab.count(css(".pin")) == 0
}

const advice = "Look at the very center of the map."

test "a hint goes once its crossing is found" with test_tabs {
  tab = open_map()
  click_and_settle(tab, "Hint for crossing 1")
  expect tab.is_visible(advice)
  tab.press("enter")
  expect tab.is_visible("You found Eskava Strait.") and not tab.is_visible(advice)
}

type Ending = find_it | find_another | new_planet | back | time

test "hints last until any find, any change of planet or their time is up" with test_tabs {
  set_time_limit(120s)
  tab = open_map()
  ending = each(Ending.all)
  if ending == :back { click_and_settle(tab, "New planet") }

  // A lookout that finds nothing leaves the hint up.
  click_and_settle(tab, "Hint for crossing 2")
  for key in ["left", "left", "enter"] { tab.press(key) }
  expect tab.is_visible("Your lookout") and tab.is_visible(advice)

  click_and_settle(tab, "Hint for crossing 1")
  match ending {
    :find_it => tab.press("enter")
    :find_another => {
      // The map hasn't yet begun to leave the first crossing.
      tab.click("Hint for crossing 3")
      tab.press("enter")
    }
    :new_planet => tab.click("New planet")
    :back => tab.back()
    :time => wait(4s)
  }

  expect not tab.is_visible(advice)
}
