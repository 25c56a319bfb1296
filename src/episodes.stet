// Follows every episode that might be beginning, and keeps the ones that earn a name.
import ./annals { Annals, Evidence }
import ./atlas { Atlas }
import ./plots { Plot }
import ./sentences { Sentence, Title, Titles }

// A plot over some years. `first` and `last` are those of its first event and its latest.
pub data Thread { plot: Plot, first: Int, last: Int, is_over: Bool = false }

pub fn Thread.evidence(self, annals: Annals) -> Evidence {
  claim annals.backs(result)

  annals.find(@first, @last, event => @plot.concerns(event))
    else panic("a thread is opened by one of its own events")
}

pub data Episode { thread: Thread, titles: Titles }

// A thread that isn't over. Once it has a name, `episode` is its position among the episodes.
data Lead { thread: Thread, episode: Size? = none }

// The episodes are in the order that they were recognized.
pub type Episodes { pub readonly all: List<Episode> = [], leads: List<Lead> = [] }

pub fn Episodes.new() -> Episodes { Episodes {} }

// Says whether every earlier episode is still there, with its old titles.
pub spec fn only_add_to(now: [Episode], earlier: [Episode], annals: Annals) -> Bool {
  earlier.size <= now.size
    and (every i in 0..earlier.size { now[i].titles.only_add_to(earlier[i].titles.all, annals) })
    and every i in earlier.size..now.size { now[i].titles.only_add_to([], annals) }
}

pub fn Episodes.read_year(edit self, annals: Annals, island: Atlas) {
  claim only_add_to(@all, old @all, annals)

  year = annals.year
  news = annals.during(year, year)
  for entry in news {
    for plot in plots.opened_by(entry.event) {
      if @leads.any(lead => lead.thread.plot == plot) { continue }
      @leads.push(Lead { thread: Thread { plot, first: year, last: year } })
    }
  }

  for edit lead in @leads {
    if news.any(entry => lead.thread.plot.concerns(entry.event)) {
      reconsider(edit lead, edit @all, annals, island)
    } else if lead.thread.plot.patience() is some(years) and year - lead.thread.last >= years {
      lead.thread.is_over = true
    }

    if lead.episode is some(at) { @all[at].thread = lead.thread }
  }

  @leads.retain(lead => not lead.thread.is_over)
}

fn reconsider(edit lead: Lead, edit named: List<Episode>, annals: Annals, island: Atlas) {
  claim only_add_to(named, old named, annals)

  lead.thread.last = annals.year
  evidence = lead.thread.evidence(annals)
  verdict = lead.thread.plot.judge(evidence, island)
  lead.thread.is_over = verdict.is_over

  text = verdict.name else return
  title = Title { year: annals.year, name: Sentence { text, evidence } }
  if lead.episode is some(at) { return named[at].titles.revise(title) }
  if not verdict.can_be_first { return }

  lead.episode = named.size
  named.push(Episode { thread: lead.thread, titles: Titles(title) })
}
