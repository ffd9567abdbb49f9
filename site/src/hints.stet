// The hint that leads the viewer to a great crossing.
import widgets/toasts
import ./globe/atlas
import ./camera
import ./globe/crossings { Crossing }

// The focus goes to the map, so that Enter posts the lookout.
pub fn lead_to(crossing: Crossing) {
  camera.center_on(crossing.shore)
  Window.focus("map")
  advise()
}

pub fn drop() { advise.stop() }

// Only a toast that has a button can be taken down early, which stopping this action does.
action advise() {
  restart if running

  _ = await toasts.show_with_button("Look at the very center of the map.", "OK", duration: 5s)
}

task drop_on_leaving {
  restart on atlas.seed

  drop()
}
