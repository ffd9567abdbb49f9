import test_tabs { css, wait }
import ./helpers { click_and_settle, find_by_hint, number_in, open_map }

with test_tabs

const advice = "Look at the very center of the map."

test "a hint goes once its crossing is found" {
  tab = open_map()
  click_and_settle(tab, "Hint for crossing 1")
  expect tab.is_visible(advice)
  tab.press("enter")
  expect tab.is_visible("You found Eskava Strait.") and not tab.is_visible(advice)
}

type Ending = find_it | find_another | new_planet | back | time

test "hints last until any find, any change of planet or their time is up" {
  set_time_limit(120s)
  tab = open_map()
  ending = each(Ending.all)
  if ending == :back { click_and_settle(tab, "New planet") }

  // A lookout that finds nothing leaves the hint up.
  click_and_settle(tab, "Hint for crossing 2")
  for key in ["left", "left", "enter"] { tab.press(key) }
  expect tab.is_visible("Your lookout") and tab.is_visible(advice)

  click_and_settle(tab, "Hint for crossing 1")
  match ending {
    :find_it => tab.press("enter")
    :find_another => {
      // The map hasn't yet begun to leave the first crossing.
      tab.click("Hint for crossing 3")
      tab.press("enter")
    }
    :new_planet => tab.click("New planet")
    :back => tab.back()
    :time => wait(4s)
  }

  expect not tab.is_visible(advice)
}

test "hints and the keyboard lead to every crossing" {
  set_time_limit(120s)
  tab = open_map()
  for number in 1..=7 { find_by_hint(tab, number) }
  expect tab.is_visible("7 of 7") and tab.has_text(css(".toasts"), "that’s every crossing")
  counts = tab.texts(css(".found .number")).map(text => number_in(text))
  expect counts.size == 7 and every i in 1..7 { counts[i - 1] >= counts[i] }
  expect tab.texts(css(".pin")) == ["1", "2", "3", "4", "5", "6"]
}
