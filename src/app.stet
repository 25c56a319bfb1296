// The state of the interface, and what the user can do to it. This module knows nothing about the
// screen.
import random
import ./atlas { Atlas }

pub data App { seed: u32, island: Atlas }

pub fn App.new(seed: u32) -> App {
  var rng = random.new(seed)
  App { seed, island: atlas.invent(edit rng) }
}
