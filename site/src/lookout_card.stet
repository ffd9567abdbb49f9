// The card at the top of the notebook, which gives the lookout's count.
import browser
import icons { Icon }
import widgets/toasts
import ./globe/atlas
import ./camera
import ./copying { Copier }
import ./flocks_page { FlockList }
import ./keeping
import ./globe/locating
import ./globe/lookout
import ./globe/notation
import ./poster_dialog { PosterDialog }
import ./posting { Post }
import ./roster { Kept }
import ./globe/sameness
import ./sharing
import ./wording

pub view LookoutCard() {
  <section class="lookout" aria-label="Lookout">
    if posting.post is some(post) {
      <Count post={post}/>
    } else {
      <h3>"Where do the hawks cross?"</h3>
      <p>
        "Hawks soar on warm air, and none rises from the sea. They’ll fly far out of their way to keep land below them."
      </p>
      <p>
        <b>"Drag"</b>
        " the map to roll the planet. "
        <b>"Click"</b>
        " where the red routes squeeze over water, and count who comes by."
      </p>
    }
  </section>
}

view Count(post: Post) {
  var is_making_poster = false
  live tally = posting.tally
  live point = sameness.bits_of(post.place)

  // A name that's half typed is dropped if the lookout moves or is removed.
  <Heading post={post} key={(@point, posting.kept is none)}/>
  <p class="count" role="status">
    <strong>{@tally.hawks.with_commas()}</strong> " hawks pass each autumn"
  </p>
  if @tally.flights.is_empty() {
    <p class="muted">
      "No route comes within {lookout.sight_km.to_fixed(0)} km. Try a thick red line."
    </p>
  } else {
    <details>
      <summary>"In {@tally.flights.size.with_noun("flock", "flocks")}"</summary>
      <FlockList class="sum" flights={@tally.flights}/>
    </details>
  }
  if @is_making_poster {
    <PosterDialog post={post} on.close={@is_making_poster = false}/>
  }
  <div class="row">
    <button class="primary" on.click={@is_making_poster = true}>
      <Icon name={icons.image}/>"Make a poster"
    </button>
    <button on.click={camera.center_on(post.place)}>
      <Icon name={icons.locate_fixed}/>"Center here"
    </button>
  </div>
  <div class="row" key={@point}>
    <KeepButton post={post}/>
    <CopyButton post={post}/>
  </div>
}

view Heading(post: Post) {
  var is_renaming = false

  fn stop_renaming() {
    @is_renaming = false
    Window.focus("rename")
  }

  if @is_renaming and posting.kept is some(kept) {
    <NameForm kept={kept} on.close={stop_renaming()}/>
  } else {
    <header>
      <hgroup>
        <h3>{post.heading()}</h3>
        <p class="muted">{notation.coordinates(post.place)}</p>
      </hgroup>
      if posting.kept is not none {
        <button
          id="rename"
          class="ghost icon small"
          aria-label="Rename"
          on.click={@is_renaming = true}
        >
          <Icon name={icons.pencil}/>
        </button>
      }
      <button class="ghost icon small" aria-label="Leave this lookout" on.click={posting.leave()}>
        <Icon name={icons.x}/>
      </button>
    </header>
  }
}

view NameForm(kept: Kept, on.close) {
  var typed: Text = kept.name

  fn save() {
    if wording.name_from(@typed) is some(name) { keeping.rename(kept, name) }
    on.close()
  }

  <form class="rename" on.submit={save()} on.keydown.escape={on.close()}>
    <input
      autofocus
      aria-label="Name"
      maxlength={wording.longest}
      value={edit @typed}
      on.focus={select_all(event)}
    />
    <button class="icon" aria-label="Save name"><Icon name={icons.check}/></button>
    <button type="button" class="ghost icon" aria-label="Cancel" on.click={on.close()}>
      <Icon name={icons.x}/>
    </button>
  </form>
}

fn select_all(event: BasicEvent) {
  target = browser.event_of(event.handle)?.target else return
  if target.as<HTMLInputElement>() is some(field) { field.select() }
}

view KeepButton(post: Post) {
  var was_refused = false
  live is_kept = posting.kept is not none

  fn toggle() {
    if posting.kept is some(kept) { return keeping.remove(kept) }
    keeping.keep(post.to_keep())
    @was_refused = not @is_kept
  }

  <button class="keep" on.click={toggle()}>
    if @is_kept { <Icon name={icons.pin_off}/>"Remove" } else { <Icon name={icons.pin}/>"Keep" }
  </button>
  if @was_refused and keeping.kept.is_full() and not @is_kept {
    <p class="reply danger" role="alert">
      "You can keep only {roster.capacity} lookouts on a planet. Remove one to make room."
    </p>
  }
}

view CopyButton(post: Post) {
  var was_refused = false

  // This is slow, so it waits until she asks for the link, and doesn't follow the dial.
  live short_text = locating.short_text_for(atlas.world, post.place)
  live link = sharing.link_to(post, @short_text)

  action copy_link() {
    skip if running

    @was_refused = (await Copier.write(@link)) is not :copied
    if @was_refused { Window.focus("link") } else { toasts.show("Link copied.", kind: :success) }
  }

  <button on.click={copy_link()}><Icon name={icons.link}/>"Copy link"</button>
  if @was_refused {
    <label class="reply">
      "This browser wouldn’t copy the link, so here it is."
      <input id="link" readonly value={@link} on.focus={select_all(event)}/>
    </label>
  }
}
