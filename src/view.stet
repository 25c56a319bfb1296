// What the screen shows, and what each key does.
import extra/term_ui as ui
import extra/tui { Run, Style }
import ./app { App, Page }
import ./atlas { Place }
import ./history { History }
import ./map_view
import ./pages { faint, gold, strong }
import ./saves { LaterYears, Outcome, Problem }
import ./wording

// A narrower screen shows the map or the text, but not both.
const two_pane_width = 70

const notice_time = 6s

// This runs again after every key or timer, so change the state only inside a handler, such as
// `if ui.is_pressed(…)` or `if ui.every(…)`.
pub fn show(
  edit state: App,
  write: fn(History, LaterYears) -> Outcome,
  write_handout: fn(History, Place) -> Text fails Problem,
) {
  title_bar(state)
  ui.with_size((columns, rows) => {
    if state.page is :map { return map(state, height: :fill) }

    news_rows = if state.page is :annals { 0 } else { rows / 11 }
    ui.row(height: :fill, gap: 2, () => {
      if columns >= two_pane_width { map_pane(state, columns * 44 / 100, rows - news_rows) }
      ui.column(width: :fill, () => text_pane(edit state, rows))
    })

    news(state.shown(), news_rows)
  })

  status_line(edit state)
  if state.is_leaving { return leaving_dialog(edit state, write) }

  keys(edit state)
  if ui.is_pressed(:char('s')) { state.save_present(write) }
  if ui.is_pressed(:char('S')) { state.save_year_shown(write) }
  if ui.is_pressed(:char('e')) { state.hand_out(write_handout) }
  if ui.is_pressed(:char('q')) {
    if state.has_unsaved_years() { state.is_leaving = true } else { ui.quit() }
  }
}

fn status_line(edit state: App) {
  if state.notice.is_empty() { return ui.label(hints(state), style: faint) }
  ui.text(state.notice, style: gold)

  // Each notice has its own timer, so even one that's repeated gets its full time.
  if ui.after("notice {state.notice_count}", notice_time) { state.clear_notice() }
}

// If the save fails, the user is asked again.
fn leaving_dialog(edit state: App, write: fn(History, LaterYears) -> Outcome) {
  question = if state.saved_year == 0 {
    "Save up to year {state.present.year()} before leaving?"
  } else {
    "Replace the save of year {state.saved_year} with year {state.present.year()}?"
  }

  // The question is the box's title, which would be cut short at the usual width in late years.
  ui.dialog("leave", question, width: :fixed(question.size + 6), () => {
    if ui.is_pressed(:char('y'), help: "save") and state.save_present(write) { ui.quit() }
    if ui.is_pressed(:char('n'), help: "don't save") { ui.quit() }
    if ui.is_pressed(:escape, help: "stay") { state.is_leaving = false }
    ui.key_help()
  })
}

fn text_pane(edit state: App, rows: Size) {
  match state.page {
    :chronicle | :map => pages.chronicle(edit state, heading_count: rows / 7)
    :evidence => pages.evidence(edit state)
    :contents => pages.contents(edit state)
    :annals => pages.annals(state.shown())
    :help => pages.help()
    :realms => pages.realms(edit state)
    :book => pages.book(edit state)
  }
}

fn hints(state: App) -> Str {
  match state.page {
    :chronicle if state.is_running =>
      "Space pause  ↑↓ read  ←→ chapters  +- pace  r realms  s save  ? keys  q quit"
    :chronicle => "Space run  ↑↓ choose  Enter open  ←→ chapters  r realms  s save  ? keys  q quit"
    :evidence => "↑↓ find an event on the map  g go to its year  Esc back  ? keys  q quit"
    :contents => "↑↓ choose  Enter read  Esc back  ? keys  q quit"
    :realms => "↑↓ choose  Enter its book  [ ] other years  Esc back  ? keys  q quit"
    :book => "↑↓ choose  Enter its events  ←→ pages  e handout  Esc back  ? keys  q quit"
    :annals | :map | :help => "Esc back  Space pause or run  ? keys  q quit"
  }
}

const page_keys: List<(Char, Page)> = [
  ('c', :contents),
  ('a', :annals),
  ('m', :map),
  ('?', :help),
  ('r', :realms),
]

fn keys(edit state: App) {
  // Trying to move through the chronicle stops time, which is what makes its lines choosable.
  ui.intercept_keys(event => {
    is_reading = event is :key(:up | :down | :page_up | :page_down | :home | :end, _)
    if not (is_reading and state.is_running and state.page is :chronicle) { return false }
    state.pause()
    true
  })

  if ui.is_pressed(:enter) { state.open_chosen() }
  if ui.is_pressed(:escape) { state.go_back() }
  if ui.is_pressed(:left) { state.turn_by(-1) }
  if ui.is_pressed(:right) { state.turn_by(1) }
  for (key, page) in page_keys {
    if ui.is_pressed(:char(key)) { state.toggle_page(page) }
  }

  if ui.is_pressed(:char(' ')) { state.toggle_running() }
  if ui.is_pressed(:char('+')) or ui.is_pressed(:char('=')) { state.change_pace(1) }
  if ui.is_pressed(:char('-')) { state.change_pace(-1) }
  if ui.is_pressed(:char('n')) { state.skip(1) }
  if ui.is_pressed(:char('N')) { state.skip(100) }
  if ui.is_pressed(:char('[')) { state.visit(state.shown().year() - 10) }
  if ui.is_pressed(:char(']')) { state.visit(state.shown().year() + 10) }
  if ui.is_pressed(:char('p')) { state.visit(state.present.year()) }
  if state.page is :evidence and ui.is_pressed(:char('g')) {
    state.visit(state.chosen_event().year)
  }

  if state.is_running and ui.every("years", state.pace.beat) { state.beat() }
}

fn title_bar(state: App) {
  ui.row(gap: 2, () => {
    ui.label("Year {state.shown().year()}", style: gold)
    if state.is_in_past() {
      ui.label(" of {state.present.year()} · p returns ", style: Style { reverse: true })
    }

    ui.label(if state.is_running { state.pace.title } else { "paused" })
    ui.label(
      "The Kingdoms' Chronicler · World {state.shown().seed}",
      style: faint,
      align: :right,
      width: :fill,
    )
  })
}

fn map(state: App, height: ui.Length) {
  marked = marked_places(state)
  ui.canvas(height: height, (edit frame) => map_view.draw(edit frame, state.shown(), marked))
}

fn marked_places(state: App) -> List<Place> {
  if state.page is :evidence { return state.chosen_event().event.places() }
  realm = state.shelf?.realm() else return []

  // The seat goes first, so that it's named however crowded the map is.
  state.shown().state.lands(realm).sorted_by(land => land != realm)
}

fn map_pane(state: App, columns: Size, rows: Size) {
  ui.column(width: :fixed(columns), () => {
    map_rows = min(map_view.rows_for(columns), rows * 2 / 3)
    map(state, height: :fixed(map_rows))
    legend(state.shown(), rows - map_rows)
  })
}

fn legend(history: History, rows: Size) {
  realms = history.state.realms_by_size()
  shown = if realms.size <= rows { realms.size } else { max(rows - 1, 0) }
  for realm in realms[..shown] { legend_line(history, realm) }
  if shown < realms.size { ui.label("and {realms.size - shown} more (r)", style: faint) }
}

fn legend_line(history: History, realm: Place) {
  is_hungry = history.state.realm(realm).grain < -1
  runs: List<Run> = [
    map_view.swatch(history, realm),
    Run { text: "{history.state.lands(realm).size}".pad_start(3), style: faint },
    Run { text: " {history.island.name(realm)} ", style: strong },
    Run { text: wording.regnal_name(history.state.ruler(realm)) },
    Run {
      text: if history.state.is_at_war(realm) { " war" } else { "" },
      style: Style { color: :red },
    },
    Run { text: if is_hungry { " hunger" } else { "" }, style: Style { color: :yellow } },
  ]
  ui.styled_text(runs, wraps: false)
}

// The latest events, a line each.
fn news(history: History, rows: Size) {
  for entry in history.annals.entries.last_items(rows) {
    ui.label("{entry.year} {wording.describe(entry, history.island)}", style: Style {
      italic: true,
    })
  }
}
