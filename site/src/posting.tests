import random
import test_tabs { css, wait }
import ./helpers { card_of, click_at, keep_crossings, open_map, rename_to, rows_of }
import ./projection { Position }

with test_tabs

test "a lookout that's removed in one tab keeps its name in another, and Keep brings it back" {
  set_time_limit(120s)
  first = open_map("/?planet=2&at=30N122W")
  first.click("Keep")
  rename_to(first, "Ridge")
  second = open_map("/?planet=2")
  second.click("Lookouts")
  second.click("Ridge")
  first.click("Remove")
  wait(1s)
  for tab in [first, second] { expect card_of(tab) == "Ridge, 133,886, Keep" }

  second.click("Keep")
  wait(1s)
  for tab in [first, second] { expect rows_of(tab) == ["Ridge 133,886 133,886"] }

  rename_to(first, "Spur")
  first.click("Remove")
  wait(1s)
  for tab in [first, second] { expect card_of(tab) == "Spur, 133,886, Keep" }

  first.reload()
  expect card_of(first) == "Your lookout, 133,886, Keep" and rows_of(first).is_empty()
}

test "a tab that missed a renaming still has that name once the lookout is removed" {
  set_time_limit(120s)
  tab = open_map("/?planet=2&at=30N122W&name=Ridge")
  tab.click("Keep")
  tab.store(
    :local,
    "lookouts",
    tab.stored(:local, "lookouts")?.replace("Ridge", "Spur"),
    is_heard: false,
  )
  expect card_of(tab) == "Ridge, 133,886, Remove"
  tab.store(:local, "lookouts", `[[2,{"lookouts":[]}]]`)
  expect card_of(tab) == "Spur, 133,886, Keep"
}

test "a removed lookout keeps its name until she posts again, even if that's Your lookout" {
  set_time_limit(120s)
  tab = open_map("/?planet=2")
  tab.press_in(css(".surface"), "enter")
  for label in ["Keep", "Remove"] { tab.click(label) }
  expect card_of(tab) == "0.0°N 0.0°E, 0, Keep"
  tab.press_in(css(".surface"), "enter")
  expect card_of(tab) == "Your lookout, 0, Keep"

  tab.click("Keep")
  rename_to(tab, "Your lookout")
  for label in ["Remove", "Keep"] { tab.click(label) }
  expect rows_of(tab) == ["Your lookout 0 0"]
}

test "a kept lookout that she posts twice over still keeps its name when it's removed" {
  set_time_limit(120s)
  tab = open_map("/?planet=2&at=30N122W&name=Ridge")
  tab.click("Keep")
  tab.click("Lookouts")
  if each(false, true) { tab.click(css("tbody button")) } else { click_at(tab, Position.zero()) }
  tab.click("Remove")
  expect card_of(tab) == "Ridge, 133,886, Keep"
}

test "a lookout that she left on another planet gets the name that it was removed under" {
  set_time_limit(120s)
  first = open_map("/?planet=2")
  keep_crossings(first, [7])
  rename_to(first, "Home")
  first.click("New planet")
  expect first.is_visible("Where do the hawks cross?")

  second = open_map("/?planet=2")
  second.click("Pelmere Narrows")
  rename_to(second, "Pass")
  second.click("Remove")
  wait(1s)
  first.back()
  expect card_of(first) == "Pass, 57,445, Keep" and first.is_visible("1 of 7")
}

type Step = keep_or_remove | rename | post_again | leave_the_planet

// "Your lookout" is a name that she can give, like any other.
const names: List<Name> = ["Ridge", "Spur", "Your lookout"]

test "whatever two tabs do to a lookout, each card has the latest name since it was posted" {
  set_time_limit(240s)
  tabs = [open_map(), open_map()]
  for tab in tabs {
    tab.click("Pause")
    tab.press_in(css(".surface"), "enter")
  }

  var rng = random.new(u32(each(1, 2, 3, 6)))
  var kept_as: Text? = none, held = List<Text?>.filled(2, none), is_away = [false, false]
  for _ in 0..40 {
    i = rng.below(2)
    tab = tabs[i]
    tab.show()
    tabs[1 - i].hide()
    if is_away[i] { tab.back() }
    is_away[i] = false
    expect card_of(tab)
      == "{held[i] else "Your lookout"}, 0, {if kept_as is none { "Keep" } else { "Remove" }}"

    match Step.all[rng.below(6) % 4] {
      :keep_or_remove => {
        tab.click(css(".keep"))
        kept_as = if kept_as is none { held[i] else "0.0°N 0.0°E" } else { none }
      }
      :rename => if kept_as is not none {
        name = names[rng.below(3)]
        rename_to(tab, name)
        kept_as = name
      }
      :post_again => {
        tab.press_in(css(".surface"), "enter")
        held[i] = none
      }
      :leave_the_planet => {
        tab.click("New planet")
        is_away[i] = true
      }
    }

    wait(1s)
    if kept_as is not none { held.fill(kept_as) }
  }
}
