// A link to a lookout, and how it's written in an address.
import ./globe/crossings
import ./globe/locating
import ./globe/migration
import ./globe/notation
import ./globe/planet { Planet }
import ./projection { Projection }
import ./globe/routes { WaterCost }
import ./globe/sphere { Point }
import ./wording { Name }

const usual_projection = Projection.mercator
pub const unnamed = "Your lookout"

// What a lookout is called until someone names it.
pub fn own_name(world: Planet, place: Point) -> Name {
  crossings.standing_at(place, world.crossings)?.name else unnamed
}

pub data Link {
  planet: u32,
  place: Point,
  name: Name,
  water_cost: WaterCost,
  projection: Projection,
}

// An address's parameters, decoded.
pub data Query {
  planet: Text? = none,
  lookout: Text? = none,
  at: Text? = none,
  name: Text? = none,
  dial: Text? = none,
  projection: Text? = none,
}

// `short_text` is what locating gives for the place. Without one, the link is long.
pub fn Link.address(self, world: Planet, short_text: Text?) -> Text {
  at = short_text else return "{@long_address()}"
  var address = "/?planet={@planet}&at={at}"
  is_named = @name != unnamed and @name != own_name(world, @place)
  if is_named { address += "&name={@name.percent_encode()}" }
  if @water_cost != migration.usual_water_cost { address += "&dial={@water_cost}" }
  if @projection != usual_projection { address += "&projection={@projection.name}" }
  address
}

// The projection comes last, so that a link that's cut short anywhere in its lookout can't be read.
fn Link.long_address(self) -> Href {
  (lookout, dial, shown) = (notation.exact_text(@place), @water_cost, @projection.name)
  "/?planet={@planet}&lookout={lookout}&name={@name}&dial={dial}&projection={shown}"
}

pub fn Query.is_plain(self) -> Bool { self == Query { planet: @planet } }

// This is none if the link is damaged. `world` and `kept` are those of the planet that it names.
pub fn Query.link(self, world: Planet, kept: [Point]) -> Link? {
  if @lookout is some(exact) { return @link_at(try notation.from_exact_text(exact)) }

  place = locating.locate(world, try notation.from_short_text(try @at), kept)
  whole = Query {
    ..self,
    name: @name else own_name(world, place),
    dial: @dial else "{migration.usual_water_cost}",
    projection: @projection else usual_projection.name,
  }

  whole.link_at(place)
}

// This is none if any other part is missing, can't be read or is out of range.
fn Query.link_at(self, place: Point) -> Link? {
  Link {
    planet: try u32.of(try (try @planet).to_int()),
    place,
    name: try wording.name_from(try @name),
    water_cost: try WaterCost.of(try (try @dial).to_int()),
    projection: try Projection.from_name(try @projection),
  }
}
