// The card at the top of the notebook, which gives the lookout's count.
import icons { Icon }
import ./globe/atlas
import ./camera
import ./fieldwork { Post }
import ./keeping
import ./globe/lookout
import ./poster_dialog { PosterDialog }
import ./roster
import ./globe/sphere

pub view LookoutCard() {
  <section class="lookout" aria-label="Lookout">
    if fieldwork.post is some(post) {
      <Count post={post}/>
    } else {
      <h3>"Where do the hawks cross?"</h3>
      <p>
        "Hawks soar on warm air, and none rises from the sea. They’ll fly far out of their way to keep land below them."
      </p>
      <p>
        <b>"Drag"</b>
        " the map to roll the planet. "
        <b>"Click"</b>
        " where the red routes squeeze over water, and count who comes by."
      </p>
    }
  </section>
}

view Count(post: Post) {
  var is_making_poster = false
  live tally = fieldwork.tally

  <header>
    <hgroup>
      <h3>{post.name}</h3>
      <p class="muted">{sphere.coordinates(post.place)}</p>
    </hgroup>
    <button
      class="ghost icon small"
      aria-label="Leave this lookout"
      on.click={fieldwork.leave_post()}
    >
      <Icon name={icons.x}/>
    </button>
  </header>
  <p class="count" role="status">
    <strong>{@tally.hawks.with_commas()}</strong> " hawks pass each autumn"
  </p>
  if @tally.flights.is_empty() {
    <p class="muted">
      "No route comes within {lookout.sight_km.to_fixed(0)} km. Try a thick red line."
    </p>
  } else {
    <details>
      <summary>"In {@tally.flights.size.with_noun("flock", "flocks")}"</summary>
      <ul class="sum">
        for i in @tally.flights {
          flock = atlas.flights[i].flock
          <li>
            <button class="link name" on.click={fieldwork.follow(flock)}>{flock.name}</button>
            <span class="number">{flock.hawks.with_commas()}</span>
          </li>
        }
      </ul>
    </details>
  }
  if @is_making_poster {
    <PosterDialog post={post} on.close={@is_making_poster = false}/>
  }
  <div class="row">
    <button class="primary" on.click={@is_making_poster = true}>
      <Icon name={icons.image}/>"Make a poster"
    </button>
    <button on.click={camera.center_on(post.place)}>
      <Icon name={icons.locate_fixed}/>"Center here"
    </button>
  </div>
  <div class="row" key={sphere.exact_text(post.place)}>
    <KeepButton post={post}/>
  </div>
}

view KeepButton(post: Post) {
  var was_refused = false
  live is_kept = keeping.kept.has(post.place)

  fn keep() {
    keeping.keep(post.to_keep())
    @was_refused = not @is_kept
  }

  // Her name stays on the card, so that Keep undoes a slip.
  fn remove() {
    fieldwork.hold_name()
    keeping.remove(post.place)
  }

  <button class="keep" on.click={if @is_kept { remove() } else { keep() }}>
    if @is_kept { <Icon name={icons.pin_off}/>"Remove" } else { <Icon name={icons.pin}/>"Keep" }
  </button>
  if @was_refused and keeping.kept.is_full() and not @is_kept {
    <p class="reply danger" role="alert">
      "You can keep only {roster.capacity} lookouts on a planet. Remove one to make room."
    </p>
  }
}
