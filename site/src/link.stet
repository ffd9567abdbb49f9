// A link to a lookout, and how it's written in an address.
import ./projection { Projection }
import ./globe/routes { WaterCost }
import ./globe/sphere { Point }
import ./wording { Name }

pub data Link {
  planet: u32,
  place: Point,
  name: Name,
  water_cost: WaterCost,
  projection: Projection,
}

// An address's parameters, decoded.
pub data Query {
  planet: Text? = none,
  lookout: Text? = none,
  name: Text? = none,
  dial: Text? = none,
  projection: Text? = none,
}

// The projection comes last, so that a link that's cut short anywhere in its lookout can't be read.
pub fn Link.address(self) -> Href {
  (lookout, dial, shown) = (sphere.exact_text(@place), @water_cost, @projection.name)
  "/?planet={@planet}&lookout={lookout}&name={@name}&dial={dial}&projection={shown}"
}

pub fn Query.is_plain(self) -> Bool { self == Query { planet: @planet } }

// This is none if any part is missing, can't be read or is out of range.
pub fn Query.link(self) -> Link? {
  Link {
    planet: try u32.of(try (try @planet).to_int()),
    place: try sphere.from_exact_text(try @lookout),
    name: try wording.name_from(try @name),
    water_cost: try WaterCost.of(try (try @dial).to_int()),
    projection: try Projection.from_name(try @projection),
  }
}
