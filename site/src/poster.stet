// The layout of a poster, which shows the world with a lookout at its center.
import ./lens { Frame, Lens }
import ./globe/lookout
import ./globe/migration { Flight }
import ./globe/planet { Planet }
import ./projection { Projection, Shape }
import ./globe/routes { WaterCost }
import ./scene { Layer }
import ./globe/sphere { Point }
import ./wording { Wording }

// The sheet has the proportions of A3 paper, and positions on it are measured from the lookout.
pub const width = 1000
pub const height = 1414
pub const left = -500
pub const top = -650

pub const typeface: Literal = "Iowan Old Style, Palatino Linotype, Georgia, Liberation Serif, serif"

// `halo` is the color of an outline that keeps lettering clear of the map behind it.
pub table Lettering | color: Literal | slant: Literal | spacing: Literal | halo: Literal {
  masthead          | "#f2c063"      | "normal"       | "6px"            | "none"
  plain             | "#f4ecd8"      | "normal"       | "0px"            | "none"
  figure            | "#f2c063"      | "normal"       | "0px"            | "none"
  aside             | "#a9c0c2"      | "italic"       | "0px"            | "none"
  place             | "#3d3422"      | "normal"       | "2px"            | "#f6edd3"
}

// The text is centered on `x`.
pub data Words { text: Wording, lettering: Lettering, size: Int, y: Int, x: Int = 0 }

pub data Poster { layers: List<Layer>, words: List<Words> }

// `title_ems` is the title's width as a multiple of its size, or 0 if it hasn't been measured.
pub data Design {
  title: Wording,
  title_ems: F64 = 0.0,
  place: Point,
  projection: Projection,
  water_cost: WaterCost,
}

pub fn Design.lay_out(self, world: Planet, flights: [Flight]) -> Poster {
  tally = lookout.tally(@place, flights)
  seen = tally.flights.map(i => flights[i])
  through = Lens(Shape(@projection), lens.facing(@place), Frame { width: 910.0, height: 890.0 })
  layers = backdrop()
    + scene.ground(world.terrain, through)
    + scene.flyways(migration.streams(flights), :faint_stream, through)
    + scene.flyways(migration.streams(seen), :stream, through)
    + scene.homes(seen.map(flight => flight.flock), through)
    + scene.sight(@place, through)
    + [Layer { ink: :sight_edge, path: crosshair }]
  words =
    @heading(world) + land_names(world, through) + count(tally.hawks, seen) + [@small_print(world)]
  Poster { layers, words }
}

const crosshair = "M0 -34V-16M0 34V16M-34 0H-16M34 0H16M-22 0a22 22 0 1 0 44 0a22 22 0 1 0 -44 0"

fn backdrop() -> List<Layer> {
  [Layer { ink: :night, path: rectangle(0) }, Layer { ink: :gilt, path: rectangle(24) }]
}

fn rectangle(margin: Int) -> Text {
  "M{left + margin} {top + margin}H{left + width - margin}V{top + height - margin}H{left + margin}Z"
}

fn Design.heading(self, world: Planet) -> List<Words> {
  address = "{sphere.coordinates(@place)}, on the planet {world.name}"
  [
    Words { text: "THE HAWK’S WORLD MAP", lettering: :masthead, size: 15, y: -570 },
    Words { text: @title, lettering: :plain, size: size_to_fit(@title, @title_ems), y: -500 },
    Words { text: address, lettering: :aside, size: 19, y: -462 },
  ]
}

// An SVG may be opened with wider fonts than the title was measured in, so it gets no less room
// than a guess: 0.6 of the size for most small letters, and all of it for any other character.
fn size_to_fit(title: Str, measured_ems: F64) -> Int {
  narrow = title.bytes.count(byte => byte is 'a'..='l' | 'n'..='v' | ' ')
  guessed_ems = F64(title.char_count() * 10 - narrow * 4) / 10.0
  (900.0 / max(guessed_ems, measured_ems)).to_int_clamped(1, 66)
}

expect size_to_fit("Eskava Strait", 0.0) == 66
expect size_to_fit("an".repeat(20), 19.0) == 37
expect size_to_fit("鷹".repeat(40), 40.0) == 22
expect size_to_fit("🦅".repeat(20), 25.0) == 36

fn land_names(world: Planet, through: Lens) -> List<Words> {
  scene.land_labels(world.lands, through).map(label => {
    (x, y) = (label.position.x.to_int_clamped(), label.position.y.to_int_clamped())
    Words { text: label.name.upper_ascii(), lettering: :place, size: 12, x, y }
  })
}

// The flocks go below the count in centered rows of four, and there's room for all 24.
fn count(hawks: Int, seen: [Flight]) -> List<Words> {
  flocks = seen.size.with_noun("flock", "flocks")
  var words: List<Words> = [
    Words { text: "{hawks.with_commas()} hawks", lettering: :figure, size: 56, y: 510 },
    Words { text: "pass here each autumn, in {flocks}", lettering: :aside, size: 19, y: 543 },
  ]
  for row, four in seen.chunks(4) {
    for column, flight in four {
      text = "{flight.flock.name} · {flight.flock.hawks.with_commas()}"
      (x, y) = ((2 * column + 1 - four.size) * 112, 584 + row * 22)
      words.push(Words { text, lettering: :plain, size: 14, x, y })
    }
  }

  words
}

fn Design.small_print(self, world: Planet) -> Words {
  sea = "1 km of sea costs {@water_cost} km of land"
  text = "Planet no. {world.seed} · {@projection.title} projection · {sea}"
  Words { text, lettering: :aside, size: 12, y: 722 }
}
