import ./globe/notation

fn numbered(number: Int) -> Kept {
  Kept { name: "No. {number}", place: sphere.at_degrees(10.0, F64(number)) }
}

fn roster_of(numbers: [Int]) -> Roster {
  var roster = Roster()
  for number in numbers { roster.keep(numbered(number)) }
  roster
}

test "a thirteenth is refused until one of the twelve is removed" {
  var roster = roster_of(List.filled_by(13, i => i))
  expect roster.lookouts == List.filled_by(12, i => numbered(i))
  roster.remove(numbered(0))
  roster.keep(numbered(12))
  expect roster.lookouts == List.filled_by(12, i => numbered(i + 1))
}

test "a place is kept once, under the name that it had, and names may repeat" {
  var roster = roster_of([1, 2])
  roster.rename(numbered(2), "No. 1")
  roster.keep(numbered(2))
  expect roster.lookouts == [numbered(1), Kept { ..numbered(2), name: "No. 1" }]
}

test "renaming or removing a place that isn't kept changes nothing" {
  var roster = roster_of([1, 2])
  roster.rename(numbered(3), "Home")
  roster.remove(numbered(4))
  expect roster == roster_of([1, 2])
}

test "saved text that has thirteen, or one place twice, isn't read" {
  for (size, places, is_read) in [(12, 12, true), (13, 13, false), (3, 2, false)] {
    lookouts = json.encode(List.filled_by(size, i => numbered(i % places)))
    expect (json.try_decode<Roster>("\{\"lookouts\":{lookouts}}") is not none) == is_read
  }
}

fn count_kept(links: [Text]) -> Int {
  var roster = Roster()
  for at in links {
    roster.keep(Kept { name: at, place: notation.from_short_text(at) else panic("it's a place") })
  }

  roster.lookouts.size
}

fn degrees(tenths: Int) -> Text { "{tenths / 10}.{tenths % 10}" }

test "however links spell a place it's kept once, and the place next to it is another" {
  side = each("N", "S")
  for tenths in 0..900 {
    latitude = "{degrees(tenths)}{side}"
    expect count_kept(["{latitude}180E", "{latitude}180W"]) == 1
    expect count_kept(["{latitude}0E", "{latitude}0W"]) == 1
    expect count_kept(["180E", "179.9E", "179.9W", "0E"].map(east => latitude + east)) == 4
  }

  for longitude in List.filled_by(1801, degrees).flat_map(figure => [figure + "E", figure + "W"]) {
    expect count_kept(["90{side}0E", "90{side}{longitude}"]) == 1
    expect count_kept(["0N{longitude}", "0S{longitude}"]) == 1
    expect count_kept(["90N", "89.9N", "89.9S", "90S"].map(north => north + longitude)) == 4
  }
}
