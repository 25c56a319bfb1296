// One world from its first year to its latest: the island, the annals and all that follows from
// them.
import ./annals { Annals }
import ./atlas { Atlas }
import ./events { Event }
import ./fate
import ./world { World }

pub type History {
  pub readonly seed: u32,
  pub readonly island: Atlas,
  pub readonly record: Annals = Annals(),
  pub readonly state: World = World(),
}

// A new history is in year 1, with its realms just founded.
pub fn History.new(seed: u32) -> History {
  var history = History { seed, island: fate.invent_island(seed) }
  history.advance()
  history
}

pub fn History.year(self) -> Size { @record.year }

pub fn History.advance(edit self) {
  happened = fate.decide_year(@seed, @year() + 1, @island, @state)
  @add_year(happened) catch _ { panic("the rules leave the world whole each year") }
}

fn History.add_year(edit self, happened: [Event]) {
  @state.pass_year(@year() + 1, happened)
  @record.add_year(happened)
}
