// The state of the interface, and what the user can do to it. This module knows nothing about the
// screen.
import ./history { History }

pub table Pace | beat: Duration | years: Size | title: Str {
  slow         | 3s             | 1           | "a year in 3 seconds"
  steady       | 1s             | 1           | "a year a second"
  brisk        | 250ms          | 1           | "4 years a second"
  fast         | 100ms          | 1           | "10 years a second"
  racing       | 100ms          | 5           | "50 years a second"
}

pub type App {
  pub readonly story: History,
  pub readonly pace: Pace = :steady,
  pub readonly is_running: Bool = true,
  pub is_map_large: Bool = false,
}

pub fn App.new(take story: History) -> App { App { story } }

pub fn App.beat(edit self) {
  for _ in 0..@pace.years { @story.advance() }
}

pub fn App.toggle_running(edit self) { @is_running = not @is_running }

pub fn App.step(edit self) {
  @is_running = false
  @story.advance()
}

// Nothing happens past the slowest pace or the fastest.
pub fn App.change_pace(edit self, steps: Int) {
  @pace = Pace.all.get(Int(@pace) + steps) else @pace
}
