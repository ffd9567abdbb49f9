// The lookouts that are kept on one planet.
import json { Json }
import ./globe/sameness
import ./globe/sphere { Point }
import ./wording { Name }

pub const capacity = 12

// The place is saved to its last digit, since a flock may pass at the very edge of sight.
pub data Kept { name: Name, place: Point }
pub Kept is Json

// They're in the order that they were kept. The 12 is README.md's, and is written out so that a
// change to `capacity` is refused. Points only have to differ in their digits, since a saved list
// may have a pole or a place on the date line twice, and still has to be read.
pub type Roster { pub readonly lookouts: List<Kept> }
  claim @lookouts.size <= 12
  // allow(slow-guard): there are at most 12.
  claim every later in 0..@lookouts.size {
    every earlier in 0..later { @lookouts[earlier].place != @lookouts[later].place }
  }

pub Roster is Json

pub fn Roster.new() -> Roster { Roster { lookouts: [] } }

pub fn Roster.is_full(self) -> Bool { @lookouts.size == capacity }

pub fn Roster.places(self) -> List<Point> { @lookouts.map(kept => kept.place) }

// The lookout that's kept at a place, which may be given in any of its forms.
pub fn Roster.at(self, place: Point) -> Kept? { @lookouts[try sameness.find(place, @places())] }

pub fn Roster.keep(edit self, lookout: Kept) {
  // It's added at the end just if there's room and its place is new. Nothing else changes.
  spec is_new = every kept in old @lookouts { not sameness.is_one_place(kept.place, lookout.place) }
  claim if is_new and old @lookouts.size < 12 {
    identical(@lookouts, old @lookouts + [lookout])
  } else {
    identical(self, old self)
  }

  is_kept = @lookouts.any(kept => sameness.is_one_place(kept.place, lookout.place))
  if not @is_full() and not is_kept { @lookouts.push(lookout) }
}

// Removing and renaming take a lookout that `at` gave, and go by its very point. If another tab has
// removed it since, they mustn't fall on a second lookout that an old list has at that place.
pub fn Roster.remove(edit self, lookout: Kept) {
  // All the others stay, with their names and in their order.
  claim identical(@lookouts, old @lookouts.filter(kept => kept.place != lookout.place))

  @lookouts.retain(kept => kept.place != lookout.place)
}

pub fn Roster.rename(edit self, lookout: Kept, name: Name) {
  // No lookout comes, goes or moves, and only that one gets the name.
  claim @lookouts.size == old @lookouts.size
  claim every i, before in old @lookouts {
    identical(@lookouts[i].place, before.place)
      and @lookouts[i].name == if before.place == lookout.place { name } else { before.name }
  }

  at = @lookouts.find_where(kept => kept.place == lookout.place) else return
  @lookouts[at].name = name
}
