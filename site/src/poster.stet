// The layout of a poster, which shows the world with a lookout at its center.
import ./lens { Frame, Lens }
import ./globe/lookout
import ./globe/migration { Flight }
import ./globe/notation
import ./globe/planet { Planet }
import ./projection { Projection, Shape }
import ./globe/routes { WaterCost }
import ./scene { Layer }
import ./globe/sphere { Point }
import ./wording { Wording }

// A sheet has the proportions of A3 paper, and positions on it are measured from the lookout.
pub table Paper | width: Int | height: Int | top: Int {
  portrait      | 1000       | 1414        | -650
  landscape     | 1414       | 1000        | -467
}

pub fn Paper.left(self) -> Int { -@width / 2 }

// A map that's twice as wide as it's tall would be a thin strip on an upright sheet.
table paper_for(drawn_as: Projection) -> Paper {
  :plate_carree or :equal_earth => :landscape
  else                          => :portrait
}

// Each `_y` is a baseline.
data Layout {
  map: Frame,
  title_y: Int,
  count_y: Int,
  flocks_y: Int,
  flocks_a_row: Int,
  small_print_y: Int,
}

fn Paper.layout(self) -> Layout {
  match self {
    :portrait => Layout {
      map: Frame { width: 910.0, height: 890.0 },
      title_y: -500,
      count_y: 510,
      flocks_y: 584,
      flocks_a_row: 4,
      small_print_y: 722,
    }
    :landscape => Layout {
      map: Frame { width: 1170.0, height: 590.0 },
      title_y: -341,
      count_y: 345,
      flocks_y: 404,
      flocks_a_row: 6,
      small_print_y: 494,
    }
  }
}

pub const typeface: Literal = "Iowan Old Style, Palatino Linotype, Georgia, Liberation Serif, serif"

// `halo` is the color of an outline that keeps lettering clear of the map behind it.
pub table Lettering | color: Literal | slant: Literal | spacing: Literal | halo: Literal {
  masthead          | "#f2c063"      | "normal"       | "6px"            | "none"
  plain             | "#f4ecd8"      | "normal"       | "0px"            | "none"
  figure            | "#f2c063"      | "normal"       | "0px"            | "none"
  aside             | "#a9c0c2"      | "italic"       | "0px"            | "none"
  place             | "#3d3422"      | "normal"       | "2px"            | "#f6edd3"
}

// The text is centered on `x`.
pub data Words { text: Wording, lettering: Lettering, size: Int, y: Int, x: Int = 0 }

pub data Poster { paper: Paper, layers: List<Layer>, words: List<Words> }

// `title_ems` is the title's width as a multiple of its size, or 0 if it hasn't been measured.
pub data Design {
  title: Wording,
  title_ems: F64 = 0.0,
  place: Point,
  projection: Projection,
  water_cost: WaterCost,
}

pub fn Design.lay_out(self, world: Planet, flights: [Flight]) -> Poster {
  tally = lookout.tally(@place, flights)
  seen = tally.flights.map(i => flights[i])
  paper = paper_for(@projection)
  layout = paper.layout()
  through = Lens(Shape(@projection), lens.facing(@place), layout.map)
  layers = backdrop(paper)
    + scene.ground(world.terrain, through)
    + scene.flyways(migration.streams(flights), :faint_stream, through)
    + scene.flyways(migration.streams(seen), :stream, through)
    + scene.homes(seen.map(flight => flight.flock), through)
    + scene.sight(@place, through)
    + [Layer { ink: :sight_edge, path: crosshair }]
  words = @heading(world, paper)
    + land_names(world, through)
    + count(tally.hawks, seen, layout)
    + [@small_print(world, layout)]
  Poster { paper, layers, words }
}

const crosshair = "M0 -34V-16M0 34V16M-34 0H-16M34 0H16M-22 0a22 22 0 1 0 44 0a22 22 0 1 0 -44 0"

fn backdrop(paper: Paper) -> List<Layer> {
  [
    Layer { ink: :night, path: rectangle(paper, 0) },
    Layer { ink: :gilt, path: rectangle(paper, 24) },
  ]
}

fn rectangle(paper: Paper, margin: Int) -> Text {
  (left, top, width, height) = (paper.left(), paper.top, paper.width, paper.height)
  "M{left + margin} {top + margin}H{left + width - margin}V{top + height - margin}H{left + margin}Z"
}

fn Design.heading(self, world: Planet, paper: Paper) -> List<Words> {
  address = "{notation.coordinates(@place)}, on the planet {world.name}"
  (y, size) = (paper.layout().title_y, size_to_fit(@title, @title_ems, paper))
  [
    Words { text: "THE HAWK’S WORLD MAP", lettering: :masthead, size: 15, y: y - 70 },
    Words { text: @title, lettering: :plain, size, y },
    Words { text: address, lettering: :aside, size: 19, y: y + 38 },
  ]
}

// An SVG may be opened with wider fonts than the title was measured in, so it gets no less room
// than a guess: 0.6 of the size for most small letters, and all of it for any other character.
fn size_to_fit(title: Str, measured_ems: F64, paper: Paper) -> Int {
  narrow = title.bytes.count(byte => byte is 'a'..='l' | 'n'..='v' | ' ')
  guessed_ems = F64(title.char_count() * 10 - narrow * 4) / 10.0
  (F64(paper.width - 100) / max(guessed_ems, measured_ems)).to_int_clamped(1, 66)
}

expect size_to_fit("Eskava Strait", 0.0, :portrait) == 66
expect size_to_fit("an".repeat(20), 19.0, :portrait) == 37
expect size_to_fit("鷹".repeat(40), 40.0, :portrait) == 22
expect size_to_fit("鷹".repeat(40), 40.0, :landscape) == 32
expect size_to_fit("🦅".repeat(20), 25.0, :portrait) == 36

fn land_names(world: Planet, through: Lens) -> List<Words> {
  scene.land_labels(world.lands, through).map(label => {
    (x, y) = (label.position.x.to_int_clamped(), label.position.y.to_int_clamped())
    Words { text: label.name.upper_ascii(), lettering: :place, size: 12, x, y }
  })
}

// The flocks go below the count in centered rows, and there's room for all 24.
fn count(hawks: Int, seen: [Flight], layout: Layout) -> List<Words> {
  flocks = seen.size.with_noun("flock", "flocks")
  y = layout.count_y
  var words: List<Words> = [
    Words { text: "{hawks.with_commas()} hawks", lettering: :figure, size: 56, y },
    Words { text: "pass here each autumn, in {flocks}", lettering: :aside, size: 19, y: y + 33 },
  ]
  for row, line in seen.chunks(layout.flocks_a_row) {
    for column, flight in line {
      text = "{flight.flock.name} · {flight.flock.hawks.with_commas()}"
      x = (2 * column + 1 - line.size) * 112
      words.push(Words { text, lettering: :plain, size: 14, x, y: layout.flocks_y + row * 22 })
    }
  }

  words
}

fn Design.small_print(self, world: Planet, layout: Layout) -> Words {
  sea = "1 km of sea costs {@water_cost} km of land"
  text = "Planet no. {world.seed} · {@projection.title} projection · {sea}"
  Words { text, lettering: :aside, size: 12, y: layout.small_print_y }
}
