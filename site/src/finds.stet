// Which great crossings the viewer has found, which the browser remembers.
import json { Json }
import storage
import widgets/toasts
import ./globe/atlas
import ./globe/crossings { Crossing }
import ./hints

data Find { planet: u32, crossing: Text }
Find is Json

live saved = storage.slot("finds", List<Find>())

pub fn has_found(crossing: Crossing) -> Bool {
  @saved.value.has(Find { planet: atlas.seed, crossing: crossing.name })
}

pub live found = atlas.world.crossings.filter(crossing => has_found(crossing))

pub fn record(crossing: Crossing) {
  if has_found(crossing) { return }

  hints.drop()
  find = Find { planet: atlas.seed, crossing: crossing.name }
  @saved.change(all => all.push(find))
  is_last = @found.size == atlas.world.crossings.size
  ending = if is_last { ", and that’s every crossing on {atlas.world.name}!" } else { "." }
  toasts.show("You found {crossing.name}{ending}", kind: :success)
}
