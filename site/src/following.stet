// The flock that the viewer is following, whose card takes the place of her lookout's.
import ./globe/atlas
import ./globe/flocks { Flock }
import ./layout

pub var flock: Flock? = none

// This is none on another planet, and follows the dial.
pub live flight = atlas.flights.first_where(other => other.flock == @flock)

pub fn start(chosen: Flock) {
  @flock = chosen
  layout.show_card()
}

pub fn stop() { @flock = none }

// Unlike `start`, this scrolls nothing.
pub fn resume(earlier: Flock?) { @flock = earlier }
