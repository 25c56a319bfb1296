// What the screen shows, and what each key does.
import extra/term_ui as ui
import extra/tui { Run, Style }
import ./app { App, Overlay }
import ./atlas { Place }
import ./history { History }
import ./map_view
import ./pages { faint, gold, strong }
import ./saves { LaterYears, Outcome, Problem }
import ./wording

// A narrower screen shows the map or the text, but not both.
const two_pane_width = 70

const notice_time = 6s

// This runs again after every key or timer, so change the app only inside a handler, such as
// `if ui.is_pressed(…)` or `if ui.every(…)`.
pub fn show(
  edit app: App,
  write: fn(History, LaterYears) -> Outcome,
  write_handout: fn(History, Place) -> Text fails Problem,
) {
  title_bar(app)
  ui.with_size((columns, rows) => {
    if app.overlay == :map { return map(app, height: :fill) }

    news_rows = if app.overlay == :annals { 0 } else { rows / 11 }
    ui.row(height: :fill, gap: 2, () => {
      if columns >= two_pane_width { map_pane(app, columns * 44 / 100, rows - news_rows) }
      ui.column(width: :fill, () => text_pane(edit app, rows))
    })

    news(app.shown(), news_rows)
  })

  status_line(edit app)
  if app.is_leaving { return leaving_dialog(edit app, write) }

  keys(edit app)
  if ui.is_pressed(:char('s')) { app.save_present(write) }
  if ui.is_pressed(:char('S')) { app.save_year_shown(write) }
  if ui.is_pressed(:char('e')) { app.hand_out(write_handout) }
  if ui.is_pressed(:char('q')) {
    if app.has_unsaved_years() { app.is_leaving = true } else { ui.quit() }
  }
}

fn status_line(edit app: App) {
  if app.notice.is_empty() { return ui.label(hints(app), style: faint) }
  ui.text(app.notice, style: gold)

  // Each notice has its own timer, so even one that's repeated gets its full time.
  if ui.after("notice {app.notice_count}", notice_time) { app.clear_notice() }
}

// If the save fails, the user is asked again.
fn leaving_dialog(edit app: App, write: fn(History, LaterYears) -> Outcome) {
  question = if app.saved_year == 0 {
    "Save up to year {app.present.year()} before leaving?"
  } else {
    "Replace the save of year {app.saved_year} with year {app.present.year()}?"
  }

  // The question is the box's title, which would be cut short at the usual width in late years.
  ui.dialog("leave", question, width: :fixed(question.size + 6), () => {
    if ui.is_pressed(:char('y'), help: "save") and app.save_present(write) { ui.quit() }
    if ui.is_pressed(:char('n'), help: "don't save") { ui.quit() }
    if ui.is_pressed(:escape, help: "stay") { app.is_leaving = false }
    ui.key_help()
  })
}

fn text_pane(edit app: App, rows: Size) {
  match app.overlay {
    some(:evidence) => pages.evidence(edit app)
    some(:contents) => pages.contents(edit app)
    some(:annals) => pages.annals(app.shown())
    some(:help) => pages.help()
    some(:map) => {}  // It takes the whole screen.
    none => match edit app.section {
      :chronicle => pages.chronicle(edit app, heading_count: rows / 7)
      :realms(shelf) => pages.realms(edit shelf)
      :book(book) => pages.book(edit book)
    }
  }
}

fn hints(app: App) -> Str {
  match app.overlay {
    some(:evidence) => "↑↓ find an event on the map  g go to its year  Esc back  ? keys  q quit"
    some(:contents) => "↑↓ choose  Enter read  Esc back  ? keys  q quit"
    some(:annals | :map | :help) => "Esc back  Space pause or run  ? keys  q quit"
    none => match app.section {
      :chronicle if app.is_running =>
        "Space pause  ↑↓ read  ←→ chapters  +- pace  r realms  s save  ? keys  q quit"
      :chronicle =>
        "Space run  ↑↓ choose  Enter open  ←→ chapters  r realms  s save  ? keys  q quit"
      :realms(_) => "↑↓ choose  Enter its book  [ ] other years  Esc back  ? keys  q quit"
      :book(_) => "↑↓ choose  Enter its events  ←→ pages  e handout  Esc back  ? keys  q quit"
    }
  }
}

const overlay_keys: List<(Char, Overlay)> = [
  ('c', :contents),
  ('a', :annals),
  ('m', :map),
  ('?', :help),
]

fn keys(edit app: App) {
  // Trying to move through the chronicle stops time, which is what makes its lines choosable.
  ui.intercept_keys(event => {
    is_reading = event is :key(:up | :down | :page_up | :page_down | :home | :end, _)
    if not (is_reading and app.is_running and app.shows_chronicle()) { return false }
    app.pause()
    true
  })

  if ui.is_pressed(:enter) { app.open_chosen() }
  if ui.is_pressed(:escape) { app.go_back() }
  if ui.is_pressed(:left) { app.turn_by(-1) }
  if ui.is_pressed(:right) { app.turn_by(1) }
  for (key, overlay) in overlay_keys {
    if ui.is_pressed(:char(key)) { app.toggle_overlay(overlay) }
  }

  if ui.is_pressed(:char('r')) { app.toggle_realms() }
  if ui.is_pressed(:char(' ')) { app.toggle_running() }
  if ui.is_pressed(:char('+')) or ui.is_pressed(:char('=')) { app.change_pace(1) }
  if ui.is_pressed(:char('-')) { app.change_pace(-1) }
  if ui.is_pressed(:char('n')) { app.skip(1) }
  if ui.is_pressed(:char('N')) { app.skip(100) }
  if ui.is_pressed(:char('[')) { app.visit(app.shown().year() - 10) }
  if ui.is_pressed(:char(']')) { app.visit(app.shown().year() + 10) }
  if ui.is_pressed(:char('p')) { app.visit(app.present.year()) }
  if app.overlay == :evidence and ui.is_pressed(:char('g')) { app.visit(app.chosen_event().year) }

  if app.is_running and ui.every("years", app.pace.beat) { app.beat() }
}

fn title_bar(app: App) {
  ui.row(gap: 2, () => {
    ui.label("Year {app.shown().year()}", style: gold)
    if app.is_in_past() {
      ui.label(" of {app.present.year()} · p returns ", style: Style { reverse: true })
    }

    ui.label(if app.is_running { app.pace.title } else { "paused" })
    ui.label(
      "The Kingdoms' Chronicler · World {app.shown().seed}",
      style: faint,
      align: :right,
      width: :fill,
    )
  })
}

fn map(app: App, height: ui.Length) {
  marked = marked_places(app)
  ui.canvas(height: height, (edit frame) => map_view.draw(edit frame, app.shown(), marked))
}

fn marked_places(app: App) -> List<Place> {
  if app.overlay == :evidence { return app.chosen_event().event.places() }
  realm = app.section.realm() else return []

  // The seat goes first, so that it's named however crowded the map is.
  app.shown().world.lands(realm).sorted_by(land => land != realm)
}

fn map_pane(app: App, columns: Size, rows: Size) {
  ui.column(width: :fixed(columns), () => {
    map_rows = min(map_view.rows_for(columns), rows * 2 / 3)
    map(app, height: :fixed(map_rows))
    legend(app.shown(), rows - map_rows)
  })
}

fn legend(history: History, rows: Size) {
  realms = history.world.realms_by_size()
  shown = if realms.size <= rows { realms.size } else { max(rows - 1, 0) }
  for realm in realms[..shown] { legend_line(history, realm) }
  if shown < realms.size { ui.label("and {realms.size - shown} more (r)", style: faint) }
}

fn legend_line(history: History, realm: Place) {
  is_hungry = history.world.realm(realm).grain < -1
  runs: List<Run> = [
    map_view.swatch(history, realm),
    Run { text: "{history.world.lands(realm).size}".pad_start(3), style: faint },
    Run { text: " {history.island.name(realm)} ", style: strong },
    Run { text: wording.regnal_name(history.world.ruler(realm)) },
    Run {
      text: if history.world.is_at_war(realm) { " war" } else { "" },
      style: Style { color: :red },
    },
    Run { text: if is_hungry { " hunger" } else { "" }, style: Style { color: :yellow } },
  ]
  ui.styled_text(runs, wraps: false)
}

// The latest events, a line each.
fn news(history: History, rows: Size) {
  for entry in history.annals.entries.last_items(rows) {
    ui.label("{entry.year} {wording.describe(entry, history.island)}", style: Style {
      italic: true,
    })
  }
}
