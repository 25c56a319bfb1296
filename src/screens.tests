// Runs the view with no terminal, and reads back what it shows.
import extra/term_ui as ui
import extra/tui { Run }
import ./app { App }
import ./chapters { Line }
import ./history { History }
import ./map_view
import ./samples
import ./typing
import ./view

pub data Screen { app: App, session: ui.Session }

// No row is cut short on a screen of this size.
pub const large: (Int, Int) = (400, 220)

pub fn Screen.new(years: Int = 1, size: (Int, Int) = (100, 30), seed: u32 = 7) -> Screen {
  Screen.showing(samples.run(seed, years), size)
}

pub fn Screen.showing(take history: History, size: (Int, Int), saved_year: Size = 0) -> Screen {
  var screen = Screen { app: App(history, saved_year), session: ui.Session.new(size) }
  _ = screen.frame()
  screen
}

// No file is written. Every save succeeds, and a handout is named for its realm and its year.
pub fn Screen.frame(edit self) -> tui.Frame {
  @session.render((edit provider) => with ui.View = edit provider {
    view.show(
      edit @app,
      (history, _) => :saved(history.year()),
      (history, realm) => "{history.island.name(realm)} of {history.year()}",
    )
  })
}

pub fn Screen.text(edit self) -> Text { @frame().text() }

pub fn Screen.press(edit self, typed: Str) -> ignorable Text {
  @session.send_keys(typed)
  @text()
}

pub fn Screen.wait(edit self, time: Duration) {
  for _ in 0..time.ms() / 50 {
    @session.advance(50ms)
    _ = @frame()
  }
}

pub fn Screen.open_book(edit self, name: Str) -> ignorable Text {
  @press(typing.keys_to_book(@app.shown(), name))
}

// Returns the title bar's year, and whether it says that time is paused.
pub fn Screen.clock(edit self) -> (Int?, Bool) {
  bar = @text().cut('\n').0
  (bar.words().get(1)?.to_int(), bar.contains("paused"))
}

// The layout of a screen of two panes. These aren't taken from the view, so that they check it.
const map_percent_of_columns = 44
const map_thirds_of_rows = 2
const rows_per_news_row = 11

// The rows of each part that's between the title bar and the status line. They're trimmed, and lack
// the scroll bar.
pub data Panes { legend: List<Text>, page: List<Text>, news: List<Text> }

pub fn Screen.panes(edit self) -> Panes {
  frame = @frame()
  rows = frame.text().lines()[1..frame.rows - 1].map(row => row.char_list())
  news_rows = if @app.overlay == :annals { 0 } else { rows.size / rows_per_news_row }
  pane_rows = rows.size - news_rows
  map_columns = frame.columns * map_percent_of_columns / 100
  map_rows = min(map_view.rows_for(map_columns), pane_rows * map_thirds_of_rows / 3)
  Panes {
    legend: cut_out(rows[map_rows..pane_rows], 0, map_columns),
    page: cut_out(rows[..pane_rows], map_columns, frame.columns),
    news: cut_out(rows[pane_rows..], 0, frame.columns),
  }
}

fn cut_out(rows: [List<Char>], from: Int, to: Int) -> List<Text> {
  rows.map(row => {
    text = row[min(from, row.size)..min(to, row.size)].map(char => "{char}").join("")
    Text(text.trim_suffix("┃").trim())
  })
}

// Returns the rows that aren't blank, with single spaces.
fn tidied(rows: [Text]) -> List<Text> {
  rows.filter(row => not row.is_blank()).map(row => row.words().list().join(" "))
}

pub fn Screen.legend(edit self) -> List<Text> { tidied(@panes().legend) }

fn Screen.around_rule(edit self) -> (List<Text>, List<Text>) {
  rows = @panes().page
  rule = rows.find_where(row => row.starts_with("──")) else panic("a page has a rule")
  (copy rows[..rule], copy rows[rule + 1..])
}

// Returns what the page says above its rule, and below.
pub fn Screen.page(edit self) -> (List<Text>, List<Text>) {
  (above, below) = @around_rule()
  (tidied(above), tidied(below))
}

// Returns the rows that an opened line has, and all those that its events have, even blank ones.
// The count of events is between them.
pub fn Screen.opened(edit self) -> (List<Text>, List<Text>) {
  (above, below) = @around_rule()
  (copy above[..above.size - 1], below)
}

// Returns a line as `page` does.
pub fn as_shown(line: Line) -> Text {
  if line.role is :body { "· {line.sentence.text}" } else { "{line.sentence.text} {line.years}" }
}

// Returns the runs of each row below the title bar.
pub fn Screen.runs(edit self) -> List<List<Run>> { copy @frame().runs()[1..] }

// Returns the text of the chosen item, on one line, along with any names that the map marks.
pub fn Screen.chosen(edit self) -> Text {
  rows = @runs().map(runs => runs.filter(run => run.style.reverse).map(run => run.text).join(""))
  tidied(rows).join(" ")
}

// Returns the names that stand out on the map, in small letters and in order.
pub fn Screen.marked(edit self) -> List<Text> {
  @runs()
    .flat_map(runs => runs.filter(run => run.style.reverse and run.style.bold))
    .map(run => run.text.lower_ascii())
    .sorted()
}

pub fn Screen.struck_out(edit self) -> List<Text> {
  @runs().flat_map(runs => runs.filter(run => run.style.strike).map(run => run.text))
}
