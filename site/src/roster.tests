fn numbered(number: Int) -> Kept {
  Kept { name: "No. {number}", place: sphere.at_degrees(10.0, F64(number)) }
}

fn roster_of(numbers: [Int]) -> Roster {
  var roster = Roster()
  for number in numbers { roster.keep(numbered(number)) }
  roster
}

test "a thirteenth is refused until one of the twelve is removed" {
  var roster = roster_of(List.filled_by(13, i => i))
  expect roster.lookouts == List.filled_by(12, i => numbered(i))
  roster.remove(numbered(0).place)
  roster.keep(numbered(12))
  expect roster.lookouts == List.filled_by(12, i => numbered(i + 1))
}

test "a place is kept once, under the name that it had, and names may repeat" {
  var roster = roster_of([1, 2])
  roster.rename(numbered(2).place, "No. 1")
  roster.keep(numbered(2))
  expect roster.lookouts == [numbered(1), Kept { ..numbered(2), name: "No. 1" }]
}

test "renaming or removing a place that isn't kept changes nothing" {
  var roster = roster_of([1, 2])
  roster.rename(numbered(3).place, "Home")
  roster.remove(numbered(4).place)
  expect roster == roster_of([1, 2])
}

test "saved text that has thirteen, or one place twice, isn't read" {
  for (size, places, is_read) in [(12, 12, true), (13, 13, false), (3, 2, false)] {
    lookouts = json.encode(List.filled_by(size, i => numbered(i % places)))
    expect (json.try_decode<Roster>("\{\"lookouts\":{lookouts}}") is not none) == is_read
  }
}
