// What the screen shows, and what each key does.
import extra/term_ui as ui
import extra/tui { Run, Style }
import ./annals { Entry }
import ./app { App }
import ./atlas { Place }
import ./history { History }
import ./map_view
import ./wording

const gold = Style { color: :yellow, bold: true }
const faint = Style { dim: true }
const strong = Style { bold: true }

// A narrower screen shows the map or the text, but not both.
const two_pane_width = 70

// This runs again after every key or timer, so change the state only inside a handler, such as
// `if ui.is_pressed(…)` or `if ui.every(…)`.
pub fn show(edit state: App) {
  title_bar(state)
  ui.with_size((columns, rows) => {
    if state.is_map_large { return map(state.story, height: :fill) }

    ui.row(height: :fill, gap: 2, () => {
      if columns >= two_pane_width { map_pane(state.story, columns * 44 / 100, rows) }
      latest_events(state.story)
    })
  })

  ui.label("space pause  +/- pace  n next year  m map  q quit", style: faint)
  keys(edit state)
}

fn keys(edit state: App) {
  if ui.is_pressed(:char(' ')) { state.toggle_running() }
  if ui.is_pressed(:char('+')) or ui.is_pressed(:char('=')) { state.change_pace(1) }
  if ui.is_pressed(:char('-')) { state.change_pace(-1) }
  if ui.is_pressed(:char('n')) { state.step() }
  if ui.is_pressed(:char('m')) { state.is_map_large = not state.is_map_large }
  if ui.is_pressed(:char('q')) { ui.quit() }
  if state.is_running and ui.every("years", state.pace.beat) { state.beat() }
}

fn title_bar(state: App) {
  ui.row(gap: 2, () => {
    ui.label("Year {state.story.year()}", style: gold)
    ui.label(if state.is_running { state.pace.title } else { "paused" })
    ui.label(
      "The Kingdoms' Chronicler · World {state.story.seed}",
      style: faint,
      align: :right,
      width: :fill,
    )
  })
}

fn map(story: History, height: ui.Length) {
  ui.canvas(height: height, (edit frame) => map_view.draw(edit frame, story))
}

fn map_pane(story: History, columns: Size, rows: Size) {
  ui.column(width: :fixed(columns), () => {
    map(story, height: :fixed(min(map_view.rows_for(columns), rows * 2 / 3)))
    for realm in story.state.realms_by_size() { legend_line(story, realm) }
  })
}

fn legend_line(story: History, realm: Place) {
  is_hungry = story.state.realm(realm).grain < -1
  runs: List<Run> = [
    map_view.swatch(story, realm),
    Run { text: "{story.state.lands(realm).size}".pad_start(3), style: faint },
    Run { text: " {story.island.name(realm)} ", style: strong },
    Run { text: wording.regnal_name(story.state.ruler(realm)) },
    Run {
      text: if story.state.is_at_war(realm) { " war" } else { "" },
      style: Style { color: :red },
    },
    Run { text: if is_hungry { " hunger" } else { "" }, style: Style { color: :yellow } },
  ]
  ui.styled_text(runs, wraps: false)
}

fn latest_events(story: History) {
  entries = story.record.entries[..]
  ui.scroll_list("annals", entries.size, follows_end: true, at => event_line(story, entries[at]))
}

fn event_line(story: History, entry: Entry) {
  ui.row(gap: 1, () => {
    ui.label("{entry.year}".pad_start("{story.year()}".size), style: faint)
    ui.text(wording.describe(entry, story.island), width: :fill)
  })
}
