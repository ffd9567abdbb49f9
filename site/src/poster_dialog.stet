// Where the viewer titles her poster, and saves it.
import browser
import icons { Icon }
import widgets/dialog
import widgets/toasts
import ./globe/atlas
import ./keeping
import ./picture { Layers }
import ./poster { Design, Poster }
import ./poster_files
import ./posting { Post }
import ./projection { Projection }
import ./globe/sameness
import ./globe/sphere { Point }
import ./wording

data Draft { planet: u32, place: Point, text: Text }

// What she has typed at each lookout. This and her projection outlast the dialog, which has to be
// closed to reach the dial.
var drafts = List<Draft>()

// A title belongs to the lookout that its place leads to, so those of other lookouts are left out.
fn find_draft(post: Post) -> Size? {
  lookout = keeping.kept.at(post.place)
  own = @drafts.filter(draft => {
    draft.planet == post.planet and keeping.kept.at(draft.place) == lookout
  })

  @drafts.find(own[try sameness.find(post.place, own.map(draft => draft.place))])
}

fn save_draft(post: Post, text: Str) {
  match find_draft(post) {
    some(at) => @drafts[at].text = text
    none => @drafts.push(Draft { planet: post.planet, place: post.place, text })
  }
}

// On this projection, whatever flies straight at the lookout is drawn straight.
var chosen = Projection.azimuthal

pub view PosterDialog(post: Post, on.close) {
  var title_ems = 0.0
  live draft: Text = if find_draft(post) is some(at) { @drafts[at].text } else { post.heading() }
  live title: Text = if @draft.is_blank() { post.heading() } else { wording.tidy(@draft) }
  live design = Design {
    title: @title,
    title_ems: @title_ems,
    place: post.place,
    projection: @chosen,
    water_cost: atlas.water_cost,
  }

  live sheet = @design.lay_out(atlas.world, atlas.flights)

  task measure_title {
    restart on @title

    @title_ems = poster_files.ems_of(@title) else 0.0
  }

  <dialog.Dialog class="poster light" aria-label="Poster" on.close={on.close()}>
    <Preview sheet={@sheet}/>
    <div class="stack">
      <h2>"Your poster"</h2>
      <p class="muted">"The planet is rolled so that your lookout is the center of the world."</p>
      <label>
        "Title"
        <input
          autofocus
          maxlength={wording.longest}
          placeholder={post.heading()}
          value={@draft}
          on.input={save_draft(post, value)}
        />
      </label>
      <label>
        "Drawn as"
        <select value={edit @chosen}>
          for choice in Projection.all { <option value={choice.name}>{choice.title}</option> }
        </select>
      </label>
      <p class="muted">{@chosen.description()}</p>
      <button class="primary" on.click={await save_png(@sheet, @title)}>
        <Icon name={icons.download}/>"Save as PNG"
      </button>
      <button on.click={save_svg(@sheet, @title)}>"Save as SVG"</button>
      <button class="ghost" on.click={on.close()}>"Close"</button>
    </div>
  </dialog.Dialog>
}

view Preview(sheet: Poster) {
  paper = sheet.paper

  <svg
    class="preview {paper.name}"
    role="img"
    aria-label="A preview of the poster"
    viewBox="{paper.left()} {paper.top} {paper.width} {paper.height}"
    font-family={poster.typeface}
  >
    <Layers layers={sheet.layers}/>
    for i, words in sheet.words key i {
      style = words.lettering
      <text
        x={words.x}
        y={words.y}
        font-size={words.size}
        font-style={style.slant}
        letter-spacing={style.spacing}
        fill={style.color}
        stroke={style.halo}
      >
        {words.text}
      </text>
    }
  </svg>
}

fn save_svg(sheet: Poster, title: Str) {
  Files.download(Files.from_bytes("{title}.svg", "image/svg+xml", poster_files.svg(sheet)))
}

fn save_png(take sheet: Poster, take title: Text) {
  picture = await poster_files.png(sheet) catch _ { none }
  match picture {
    some(blob) => Files.download(File([blob], "{title}.png", type: "image/png"))
    none => toasts.show("This browser couldn’t make the PNG. Try saving an SVG.", kind: :error)
  }
}
