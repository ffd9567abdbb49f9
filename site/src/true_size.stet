// How far a map swells a land, and how to turn the globe so that it's drawn near its true size.
import ./globe/lands { Land }
import ./lens { Frame, Lens, Turn }
import ./projection { Shape }

// How many times its true area a land takes up on a map.
pub fn swelling_of(land: Land, through: Lens) -> F64 {
  through.apparent_km2(land.outline) / land.area_km2
}

// A land is near its true size if its row says no more than this in Mercator.
const most_swelling = 1.2

// Half a turn has every way to lay a land across the map, and never puts north at the bottom.
const tilt_step_degrees = 5
const tilt_count = 180 / tilt_step_degrees

// Centers a land with north up if that will do, and otherwise at the tilt that swells it least.
pub fn turn_to_show(land: Land) -> Turn {
  north_up = lens.facing(land.middle())
  if swelling_in_mercator(land, north_up).round_to(1) <= most_swelling { return north_up }

  tilts = List.filled_by(tilt_count, i => F64(i * tilt_step_degrees - 90).to_radians())
  turns = tilts.map(tilt => lens.about(lens.front, tilt).times(north_up))
  turns.min_by(turn => swelling_in_mercator(land, turn)) else panic("there are some tilts")
}

// The frame's size makes no difference.
fn swelling_in_mercator(land: Land, turn: Turn) -> F64 {
  swelling_of(land, Lens(Shape(:mercator), turn, Frame { width: 1.0, height: 1.0 }))
}
