// The state of the interface, and what the user can do to it. This module knows nothing about the
// screen.
import ./annals { Entry }
import ./atlas { Place }
import ./books { Leaf }
import ./chapters { Line }
import ./history { History }
import ./saves { LaterYears, Outcome, Problem }
import ./sections { Section, Sheet, Shelf }

pub table Pace | beat: Duration | years: Size | title: Str {
  slow         | 3s             | 1           | "a year in 3 seconds"
  steady       | 1s             | 1           | "a year a second"
  brisk        | 250ms          | 1           | "4 years a second"
  fast         | 100ms          | 1           | "10 years a second"
  racing       | 100ms          | 5           | "50 years a second"
}

// No year is added after this one, since memory and the time to go back grow with the years.
const last_year = 100_000

// A page that's laid over the section being read, in place of any other. `evidence` has the events
// of the chosen line, and `contents` has the ages.
pub type Overlay = evidence | contents | annals | map | help

// Time stops while the user reads, so the chosen line can't change under them.
pub type App {
  pub readonly present: History,
  past: History? = none,  // an earlier year that the user has gone back to
  pub readonly pace: Pace = :steady,
  pub readonly is_running: Bool = false,
  pub section: Section = :chronicle,
  pub readonly overlay: Overlay? = none,
  pub readonly chapter: Size = 0,  // The chronicle stays open here while the realms are read.
  pub chapter_sheet: Sheet = Sheet([]),
  pub readonly saved_year: Size,  // the last year that's saved, or 0
  pub readonly notice: Text = "",
  pub readonly notice_count: Size = 0,  // how many there have been, including repeats
  pub is_leaving: Bool = false,         // whether the user is being asked to save first
  pub event: Size = 0,                  // the chosen one on the page of evidence
}
  // What's shown as the past is an earlier year of this same history.
  claim if @past is some(past) { past.year() < @present.year() and past.is_start_of(@present) }

  // Nothing that the user does takes back or alters a year that has passed.
  claim every method { (old @present).is_start_of(@present) }

  // Nor does anything add a year after 100000.
  claim every method { @present.year() <= horizon(old @present) }

  // Time only runs while it has somewhere to go.
  claim if @is_running and @past is none { @present.year() < 100_000 }

// The latest year that can ever be shown of this history.
spec fn horizon(present: History) -> Int { max(present.year(), 100_000) }

pub fn App.new(take present: History, saved_year: Size = 0) -> App {
  var app = App { present, saved_year }
  app.catch_up(runs: true)
  app
}

// The history that's on the screen.
pub fn App.shown(self) -> read History {
  if @past is some(past) { past } else { @present }
}

pub fn App.is_in_past(self) -> Bool { @past is not none }

pub fn App.beat(edit self) {
  claim @shown().year() == min(old @shown().year() + old @pace.years, horizon(old @present))

  @advance(@pace.years, then_runs: @is_running)
}

pub fn App.skip(edit self, years: Size) {
  claim @shown().year() == min(old @shown().year() + years, horizon(old @present))

  @advance(years, then_runs: false)
}

// In the past, the recorded years pass again until they reach the present.
fn App.advance(edit self, years: Size, then_runs: Bool) {
  @pause()
  for _ in 0..years {
    if edit @past is some(past) {
      past.relive_year(@present)
      if past.year() == @present.year() { @past = none }
    } else if @present.year() < last_year {
      spec before = @present
      @present.advance()
      proof history.the_start_of_a_start(old @present, before, @present)
    }
  }

  @catch_up(runs: then_runs)
}

// Shows the latest line. If the chronicle has ended, it says so, and time doesn't run.
fn App.catch_up(edit self, runs: Bool) {
  has_ended = @past is none and @present.year() >= last_year
  if has_ended { @announce("The chronicle ends at year {@present.year()}.") }
  @is_running = runs and not has_ended
  @show_year()
}

// A year before the first means the first, and one after the present means the present.
pub fn App.visit(edit self, year: Int) {
  @pause()
  @past = if year < @present.year() and @present.year() > 1 {
    @present.as_of(max(year, 1))
  } else {
    none
  }

  @show_year()
}

pub fn App.has_unsaved_years(self) -> Bool { @saved_year < @present.year() }

// Saves up to the present, whichever year is shown. Returns false if that failed.
pub fn App.save_present(edit self, write: fn(History, LaterYears) -> Outcome) -> ignorable Bool {
  claim @only_saved_since(old self)

  // A save that fails counts for nothing.
  claim result or @saved_year == old @saved_year

  @report(write(@present, :adopt))
}

// A past year is saved so that the chronicle ends there, so a longer one won't do.
pub fn App.save_year_shown(edit self, write: fn(History, LaterYears) -> Outcome) -> ignorable Bool {
  claim @only_saved_since(old self)

  // One that fails only counts for something in a past year, where it may find later years saved.
  claim result or @saved_year == old @saved_year or @is_in_past()

  if @past is some(past) { @report(write(past, :refuse)) } else { @save_present(write) }
}

// The world, the year that's shown, the page and what's chosen on it all stay as they were.
spec fn App.only_saved_since(self, before: App) -> Bool {
  identical(self, App {
    ..before,
    saved_year: @saved_year,
    notice: @notice,
    notice_count: @notice_count,
  })
}

// Tells the user how a save ended, and returns true if it did what was asked.
fn App.report(edit self, outcome: Outcome) -> ignorable Bool {
  claim if outcome is :failed(_) { not result and @saved_year == old @saved_year }

  match outcome {
    :saved(year) | :adopted(year) => {
      @saved_year = year
      @announce("Saved up to year {year}.")
    }
    :refused(year) => {
      @saved_year = year
      name = saves.record_name(@present.seed)
      @announce("Not saved: {name} goes up to year {year}. Move it away first.")
    }
    :failed(problem) => @announce("Not saved: {problem.message}")
  }

  outcome is :saved(_) | :adopted(_)
}

// Writes the book that's on the screen, if there is one, as it stands in the year that's shown.
// `write` returns the name of the file.
pub fn App.hand_out(edit self, write: fn(History, Place) -> Text fails Problem) {
  claim @has_unsaved_years() == old @has_unsaved_years()

  if @overlay is some(overlay) and overlay is not :evidence { return }

  :book(book) = @section else return
  realm = book.shelf.realm()
  name = write(@shown(), realm) catch problem { return @announce("Not written: {problem.message}") }
  @announce("Wrote {name}.")
}

fn App.announce(edit self, notice: Str) {
  @notice = notice
  @notice_count += 1
}

pub fn App.clear_notice(edit self) { @notice.clear() }

pub fn App.pause(edit self) { @is_running = false }

pub fn App.toggle_running(edit self) {
  if @is_running { return @pause() }

  @section = :chronicle
  @catch_up(runs: true)
}

// Nothing happens past the slowest pace or the fastest.
pub fn App.change_pace(edit self, steps: Int) {
  @pace = Pace.all.get(Int(@pace) + steps) else @pace
}

pub fn App.shows_chronicle(self) -> Bool { @section is :chronicle and @overlay is none }

// Asking for the overlay that's showing goes back.
pub fn App.toggle_overlay(edit self, overlay: Overlay) {
  if @overlay == overlay { return @go_back() }

  if overlay is :contents { @section = :chronicle }
  if overlay is :contents | :evidence { @pause() }
  @overlay = overlay
  @event = 0
}

// Shows the list of realms, or goes back if that's already showing.
pub fn App.toggle_realms(edit self) {
  match @section {
    :chronicle => @section = :realms(Shelf(@shown()))
    :realms(_) => if @overlay is none { @section = :chronicle }
    :book(book) => @section = :realms(book.shelf)
  }

  @overlay = none
  @pause()
}

pub fn App.go_back(edit self) {
  if @overlay is none { @section = @section.outer() } else { @overlay = none }
}

// Opens the chosen line or realm. An overlay has nothing to open, so it goes back.
pub fn App.open_chosen(edit self) {
  if @overlay is not none { return @go_back() }

  match @section {
    :chronicle => @toggle_overlay(:evidence)
    :realms(shelf) => @section = :book(shelf.open_book(@shown(), :today))
    :book(book) => if not book.sheet.lines.is_empty() { @toggle_overlay(:evidence) }
  }
}

// An opened line is closed when there are new lines under it. Overlays such as the map stay up.
fn App.close_line(edit self) {
  if @overlay is some(:evidence) { @overlay = none }
}

pub fn App.chosen_line(self) -> read Line {
  sheet = if @section is :book(book) { book.sheet } else { @chapter_sheet }
  sheet.lines[sheet.chosen]
}

pub fn App.chosen_event(self) -> read Entry { @chosen_line().sentence.evidence.entries[@event] }

// Turns the chronicle's chapters, or the pages of the open book. Nothing happens past either end.
pub fn App.turn_by(edit self, steps: Int) {
  match @section {
    :chronicle => @turn_to(@chapter + steps)
    :realms(_) => {}
    :book(book) => {
      leaf = Leaf.all.get(Int(book.leaf) + steps) else return
      @section = :book(book.shelf.open_book(@shown(), leaf))
      @close_line()
    }
  }
}

// Nothing happens if there's no such chapter.
pub fn App.turn_to(edit self, chapter: Int) {
  @pause()
  if 0 <= chapter < chapters.count(@shown()) { @load_chapter(chapter) }
}

// Brings the pages up to date with the year that's shown, and chooses the chronicle's latest line.
fn App.show_year(edit self) {
  @section = @section.in_year_of(@shown())
  @load_chapter(chapters.count(@shown()) - 1)
  @chapter_sheet.chosen = @chapter_sheet.lines.size - 1
}

fn App.load_chapter(edit self, chapter: Size) {
  @chapter = chapter
  @chapter_sheet = Sheet(chapters.chapter(@shown(), chapter))
  @close_line()
}
