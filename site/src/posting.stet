// The lookout that the viewer has posted: where it is, what it's called and what it counts.
import browser
import ./globe/atlas
import ./keeping
import ./link { unnamed }
import ./globe/lookout { Tally }
import ./globe/notation
import ./roster { Kept }
import ./globe/sphere { Point }
import ./wording { Name }

// `name` is none until it gets one from a crossing, from a link or by being kept.
pub data Post { planet: u32, place: Point, name: Name? }

pub fn Post.heading(self) -> Name { @name else unnamed }

pub fn Post.to_keep(self) -> Kept {
  Kept { name: @name else notation.coordinates(@place), place: @place }
}

fn Post.named_after(self, kept: Kept?) -> Post { Post { ..self, name: kept?.name else @name } }

// The lookout that she posted last, on whichever planet.
pub var latest: Post? = none

// What her saved list has at that place.
pub live kept: Kept? = match @latest {
  some(last) => keeping.kept_on(last.planet).at(last.place)
  none => none
}

// A lookout stays behind on its own planet, and one that's kept has her name for it.
pub live post: Post? = if @latest?.planet == atlas.seed {
  @latest?.named_after(@kept)
} else {
  none
}

pub live tally = match @post {
  some(here) => lookout.tally(here.place, atlas.flights)
  none => Tally { flights: [], hawks: 0 }
}

pub fn leave() { @latest = none }

pub fn set(next: Post?) {
  @latest = next
  remember_name(@kept)
}

// Her name outlasts the lookout's removal by any tab, so that Keep undoes a slip. The rest of this
// file does that, by copying each name that it's kept under while there's still one to copy.
fn remember_name(saved: Kept?) { @latest = @latest?.named_after(saved) }

task follow_the_list {
  restart on @kept

  remember_name(@kept)
}

// A tab that was frozen wakes up to the newest list, so it never sees a name that was given and
// removed meanwhile. The browser still tells it of each save.
task follow_other_tabs {
  window.on_storage(event => {
    last = @latest else return
    remember_name(keeping.removed_by(event, last.planet, last.place))
  })
}
