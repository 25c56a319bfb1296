// The pages of text that stand beside the map.
import extra/term_ui as ui
import extra/tui { Color, Run, Style }
import ./ages { Age, Temper }
import ./annals { Entry }
import ./app { App }
import ./books { Leaf }
import ./chapters { Line }
import ./english
import ./history { History }
import ./sections { Book, Sheet, Shelf }
import ./wording

pub const gold = Style { color: :yellow, bold: true }
pub const faint = Style { dim: true }
pub const strong = Style { bold: true }
const episode_title = Style { color: :cyan, bold: true }
const struck = Style { dim: true, strike: true }

table color_of(temper: Temper) -> Color {
  :founding => :usual
  :golden   => :yellow
  :calm     => :green
  :hunger   => :blue
  :war      => :red
  :upheaval => :magenta
}

// The chapter is shown below the headings that lead up to it, so a change to those is seen.
pub fn chronicle(edit app: App, heading_count: Size) {
  ages = app.shown().chronicle.ages.all[..]
  first = max(app.chapter + 1 - heading_count, 0)
  for at in first..min(first + heading_count, ages.size) {
    contents_line(app.shown(), ages[at], is_marked: at == app.chapter)
  }

  ui.separator()
  edit sheet = app.chapter_sheet
  if app.is_running {
    ui.scroll_list(
      "latest",
      sheet.lines.size,
      follows_end: true,
      at => spaced_line(sheet.lines[at]),
    )
  } else {
    choose_line("chapter {app.chapter}", edit sheet)
  }
}

fn choose_line(list_name: Str, edit sheet: Sheet) {
  sheet.chosen =
    ui.list(list_name, sheet.lines.size, sheet.chosen, at => spaced_line(sheet.lines[at]))
}

fn spaced_line(shown: Line) {
  if shown.role is :episode { ui.label(" ") }
  line(shown)
}

fn line(shown: Line) {
  text = shown.sentence.text
  runs: List<Run> = match shown.role {
    :heading => [Run { text, style: gold }, Run { text: "  {shown.years}", style: faint }]
    :episode => [Run { text, style: episode_title }, Run { text: "  {shown.years}", style: faint }]
    :former_title => [Run { text, style: struck }, Run { text: " {shown.years}", style: faint }]
    :body => [Run { text }]
  }

  ui.row(() => {
    if shown.role is :body { ui.label("· ", style: faint) }
    if shown.role is :former_title { ui.label("  ") }
    ui.styled_text(runs, width: :fill)
  })
}

pub fn contents(edit app: App) {
  ui.label("The ages", style: gold)
  ui.separator()
  ages = app.shown().chronicle.ages.all[..]
  chosen = ui.list("contents", ages.size, app.chapter, at => contents_line(app.shown(), ages[at]))
  if chosen != app.chapter { app.turn_to(chosen) }
}

fn contents_line(history: History, age: Age, is_marked: Bool = false) {
  years = english.span(age.first, age.last).pad_start(2 * "{history.year()}".size + 1)
  style = Style { color: color_of(age.temper), bold: is_marked }
  var runs: List<Run> = [
    Run { text: "{if is_marked { "▸" } else { " " }}{years} ", style: faint },
    Run { text: age.headings.latest().name.text, style },
  ]
  if age.headings.all.size > 1 {
    runs += [Run { text: "  " }, Run { text: age.headings.all[0].name.text, style: struck }]
  }

  ui.styled_text(runs, wraps: false)
}

pub fn realms(edit shelf: Shelf) {
  ui.label("The realms", style: gold)
  ui.separator()
  shelf.chosen =
    ui.list("realms", shelf.listings.size, shelf.chosen, at => ui.label(shelf.listings[at].text))
}

pub fn book(edit book: Book) {
  ui.row(gap: 2, () => {
    ui.label("{book.realm_name}: {book.leaf.title}", style: gold)
    ui.label("page {Int(book.leaf) + 1} of {Leaf.all.size}", style: faint)
  })

  ui.separator()
  if book.sheet.lines.is_empty() { return ui.text(books.blank_page) }
  choose_line("book {book.leaf.name}", edit book.sheet)
}

// An opened line is cut short if that's what it takes to leave its events this many rows.
const min_event_rows = 6

pub fn evidence(edit app: App) {
  ui.with_size((columns, rows) => {
    opened = app.chosen_line()
    entries = opened.sentence.evidence.entries[..]

    // The list's scroll bar takes a column, and the count and the rule take a row each.
    event_rows = max(min_event_rows, event_height(app.shown(), app.chosen_event(), columns - 1))
    ui.column(height: :at_most(max(rows - 2 - event_rows, 1)), () => line(opened))
    ui.label("This rests on {entries.size.with_noun("recorded event")}:", style: faint)
    ui.separator()
    app.event = ui.list("evidence", entries.size, app.event, at => event(app.shown(), entries[at]))
  })
}

pub fn annals(history: History) {
  entries = history.annals.entries[..]
  ui.label("The annals: {entries.size.with_noun("event")}", style: gold)
  ui.separator()
  ui.scroll_list("annals", entries.size, follows_end: true, at => event(history, entries[at]))
}

pub fn event(history: History, entry: Entry) {
  ui.row(gap: 1, () => {
    ui.label("{entry.year}".pad_start("{history.year()}".size), style: faint)
    ui.text(wording.describe(entry, history.island), width: :fill)
  })
}

// Returns the number of rows that `event` takes in that many columns.
fn event_height(history: History, entry: Entry, columns: Int) -> Size {
  beside_year = max(columns - "{history.year()} ".size, 1)
  tui.wrap([Run { text: wording.describe(entry, history.island) }], beside_year).size
}

const key_guide: List<(Text, Text)> = [
  ("Space", "stop time, or let it run"),
  ("+ -", "run faster or slower"),
  ("n N", "go on by a year, or by a century"),
  ("↑ ↓", "choose a sentence"),
  ("Enter", "open it to show its events"),
  ("← →", "turn to another chapter or page"),
  ("[ ]", "see it ten years earlier or later"),
  ("g", "go to the year of an opened event"),
  ("p", "return to the present"),
  ("r", "list the realms and their books"),
  ("e", "write the open book as a handout"),
  ("c", "list the ages"),
  ("a", "read the annals of every event"),
  ("m", "enlarge the map"),
  ("Esc", "go back one step"),
  ("s", "save the history"),
  ("S", "save up to the year on the screen"),
  ("q", "quit"),
]

pub fn help() {
  ui.label("Keys", style: gold)
  ui.separator()
  ui.scroll_list("help", key_guide.size, at => ui.row(() => {
    ui.label(key_guide[at].0, style: strong, width: :fixed(7))
    ui.text(key_guide[at].1, width: :fill)
  }))
}
