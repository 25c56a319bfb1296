// All that has happened. The annals can only grow, a whole year at a time, and they're the only
// source of Evidence.
import ./atlas { Place }
import ./events { Event }

pub data Entry { year: Int, event: Event }

// `year` is the last one that has passed, so it's 0 before anything has happened.
pub type Annals { pub readonly year: Size = 0, pub readonly entries: List<Entry> = [] }
  claim is_in_order(@entries)

  // Nothing is recorded of a year that hasn't come.
  claim every entry in @entries { 1 <= entry.year <= @year }

  // What has been recorded is never changed, and nothing is added to a year that has passed.
  claim every method {
    @year >= old @year
      and @entries.size >= old @entries.size
      and @entries[..old @entries.size] == old @entries
      and every i in old @entries.size..@entries.size { @entries[i].year > old @year }
  }

spec fn is_in_order(entries: [Entry]) -> Bool {
  every j in 0..entries.size {
    every i in 0..j { entries[i].year <= entries[j].year }
  }
}

pub fn Annals.new() -> Annals { Annals {} }

pub fn Annals.add_year(edit self, happened: [Event]) {
  claim @year == old @year + 1 and @previous() == old self
  claim @entries == old @entries + happened.map(event => Entry { year: @year, event })
  claim @events_of(@year) == happened

  year = @year + 1
  @entries.append(happened.map(event => Entry { year, event }))
  @year = year
}

// Returns the entries of the years from `first` to `last`, including both.
pub fn Annals.during(self, first: Int, last: Int) -> [Entry] {
  claim result == @entries.filter(entry => first <= entry.year <= last)

  start = @entries.partition_point(entry => entry.year < first)
  end = @entries.partition_point(entry => entry.year <= last)
  @entries[start..max(start, end)]
}

pub fn Annals.events_of(self, year: Int) -> List<Event> {
  // They're just what the entries of the years before lack, to be those up to this one.
  claim @up_to(year) == @up_to(year - 1) + result.map(event => Entry { year, event })

  proof years_follow(@entries, year)
  @during(year, year).map(entry => entry.event)
}

pub spec fn Annals.up_to(self, year: Int) -> [Entry] {
  @entries.filter(entry => entry.year <= year)
}

pub spec fn Annals.events(self) -> [Event] { @entries.map(entry => entry.event) }

// Says whether these are the events of year 1, then those of year 2, and so on to the latest.
pub spec fn Annals.has_years(self, years: [List<Event>]) -> Bool {
  decreases years.size

  latest = years.last() else return @year == 0
  @year == years.size
    and @events_of(@year) == latest
    and @previous().has_years(years[..years.size - 1])
}

// The annals as they were a year before.
pub spec fn Annals.previous(self) -> Annals {
  year = max(@year - 1, 0)
  Annals { year, entries: @up_to(year) }
}

pub proof fn cuts_combine(entries: [Entry], earlier: Int, later: Int) {
  require earlier <= later

  claim entries.filter(entry => entry.year <= later).filter(entry => entry.year <= earlier)
    == entries.filter(entry => entry.year <= earlier)
}

proof fn years_follow(entries: [Entry], year: Int) {
  require is_in_order(entries)

  claim entries.filter(entry => entry.year <= year)
    == entries.filter(entry => entry.year <= year - 1)
      + entries.filter(entry => year <= entry.year <= year)
}

pub fn Annals.by_year(self) -> List<List<Event>> {
  claim @has_years(result)

  years = List.filled_by(@year, at => @events_of(at + 1))
  proof has_its_years(self, years)
  years
}

proof fn has_its_years(annals: Annals, years: [List<Event>]) {
  require years.size == annals.year
  require every i in 0..years.size {
    years[i] == annals.during(i + 1, i + 1).map(entry => entry.event)
  }

  decreases years.size

  claim annals.has_years(years)

  if years.size > 0 {
    prove every i in 0..years.size - 1 {
      annals.previous().during(i + 1, i + 1) == annals.during(i + 1, i + 1)
    } by {
      year_is_kept(annals.entries, i + 1, annals.year - 1)
    }

    has_its_years(annals.previous(), years[..years.size - 1])
  }
}

proof fn year_is_kept(entries: [Entry], year: Int, last: Int) {
  require year <= last

  claim entries.filter(entry => entry.year <= last).filter(entry => year <= entry.year <= year)
    == entries.filter(entry => year <= entry.year <= year)
}

// So a list of each year's events leaves nothing out.
pub proof fn years_say_it_all(a: Annals, b: Annals, years: [List<Event>]) {
  require a.has_years(years) and b.has_years(years)
  decreases years.size

  claim a == b

  if years.size > 0 {
    years_say_it_all(a.previous(), b.previous(), years[..years.size - 1])
  }
}

// One or more recorded events, in the order that they happened.
pub type Evidence { pub readonly entries: List<Entry> }
  claim @entries.size > 0 and is_in_order(@entries)

// Says whether all of this evidence was really recorded here.
pub spec fn Annals.backs(self, evidence: Evidence) -> Bool {
  every entry in evidence.entries { @entries.has(entry) }
}

// Returns every wanted event of those years, or none if there wasn't one.
pub fn Annals.find(self, first: Int, last: Int, wanted: fn(Event) -> Bool) -> Evidence? {
  spec found = @entries.filter(entry => first <= entry.year <= last and wanted(entry.event))
  claim if result is some(evidence) { evidence.entries == found } else { found.size == 0 }

  proof filters_combine(@entries, first, last, wanted)
  select(@during(first, last), wanted)
}

proof fn filters_combine(entries: [Entry], first: Int, last: Int, wanted: fn(Event) -> Bool) {
  claim entries.filter(entry => first <= entry.year <= last).filter(entry => wanted(entry.event))
    == entries.filter(entry => first <= entry.year <= last and wanted(entry.event))
}

// Returns the latest event that opens, and every later one that follows from it.
pub fn Annals.since_latest(
  self,
  opens: fn(Event) -> Bool,
  follows: fn(Event) -> Bool,
) -> Evidence? {
  claim (result is none) == not @entries.any(entry => opens(entry.event))
  claim if result is some(evidence) { @backs(evidence) }

  start = try @entries.find_last_where(entry => opens(entry.event))
  later = @entries[start + 1..].filter(entry => follows(entry.event))
  Evidence { entries: [@entries[start]] + later }
}

// Returns the latest event about each place that has one. An event about several is there once.
pub fn Annals.latest_of_each(
  self,
  places: [Place],
  is_about: fn(Place, Event) -> Bool,
) -> Evidence? {
  claim if result is some(evidence) { @backs(evidence) }

  var positions =
    places.filter_map(place => @entries.find_last_where(entry => is_about(place, entry.event)))
  positions.sort()
  positions.dedup()
  if positions.is_empty() { none } else { Evidence { entries: positions.map(at => @entries[at]) } }
}

// Returns the recorded events that are in either, each once.
pub fn Annals.union(self, a: Evidence, b: Evidence) -> Evidence {
  claim @backs(result)
  claim if @backs(a) { result.includes(a) }
  claim if @backs(b) { result.includes(b) }

  years = @during(min(a.first_year(), b.first_year()), max(a.last_year(), b.last_year()))
  found = years.filter(entry => a.entries.has(entry) or b.entries.has(entry))
  if found.is_empty() { panic("evidence comes from the annals") }
  Evidence { entries: found }
}

pub spec fn Evidence.includes(self, part: Evidence) -> Bool {
  every entry in part.entries { @entries.has(entry) }
}

// Returns the wanted part of this evidence, or none if there isn't any.
pub fn Evidence.only(self, wanted: fn(Event) -> Bool) -> Evidence? {
  spec found = @entries.filter(entry => wanted(entry.event))
  claim if result is some(evidence) { evidence.entries == found } else { found.size == 0 }

  select(@entries, wanted)
}

// Returns the part from the first event that opens to the first after it that closes, or to the
// end.
pub fn Evidence.stretch(self, opens: fn(Event) -> Bool, closes: fn(Event) -> Bool) -> Evidence? {
  claim (result is none) == not @entries.any(entry => opens(entry.event))
  claim if result is some(part) { @includes(part) }
  claim if result is some(part)
      and @entries.find_where(entry => opens(entry.event)) is some(start) {
    part.entries.is_prefix_of(@entries[start..])
      and (every i in 0..part.entries.size - 1 { not closes(part.entries[i].event) })
      and (closes(part.last().event) or start + part.entries.size == @entries.size)
  }

  rest = @entries[try @entries.find_where(entry => opens(entry.event))..]
  last = rest.find_where(entry => closes(entry.event)) else rest.size - 1
  Evidence { entries: copy rest[..last + 1] }
}

// Cuts the evidence into parts, beginning a new one at each event that opens.
pub fn Evidence.split_before(self, opens: fn(Event) -> Bool) -> List<Evidence> {
  claim every part in result { @includes(part) }
  claim result.size > 0 and result[0].entries[0] == @entries[0]
  claim if opens(@entries[0].event) {
    result.map(part => part.entries[0]) == @entries.filter(entry => opens(entry.event))
  }

  var parts = List<Evidence>(), start = 0
  for at in 1..@entries.size {
    if opens(@entries[at].event) {
      parts.push(Evidence { entries: copy @entries[start..at] })
      start = at
    }
  }

  parts.push(Evidence { entries: copy @entries[start..] })
  parts
}

fn select(entries: [Entry], wanted: fn(Event) -> Bool) -> Evidence? {
  proved require is_in_order(entries)

  found = entries.filter(entry => wanted(entry.event))
  if found.is_empty() { none } else { Evidence { entries: found } }
}

pub fn Evidence.count(self) -> Size { @entries.size }

pub fn Evidence.first(self) -> read Entry { @entries[0] }

pub fn Evidence.last(self) -> read Entry { @entries[@entries.size - 1] }

pub fn Evidence.first_year(self) -> Int {
  claim any entry in @entries { entry.year == result }
  claim every entry in @entries { result <= entry.year }

  @first().year
}

pub fn Evidence.last_year(self) -> Int {
  claim any entry in @entries { entry.year == result }
  claim every entry in @entries { entry.year <= result }

  @last().year
}
