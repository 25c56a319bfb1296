// The sentences that sum up an age.
import ./ages { Age, Temper }
import ./annals { Annals, Evidence }
import ./atlas { Atlas, Place }
import ./english { counted, number }
import ./events { Event }
import ./sentences { Sentence, Unit, aside, dates, provinces }
import ./tempers
import ./wording

type Theme =
  | foundings
  | bounties
  | famines
  | battles
  | conquests
  | usurpations
  | works
  | weddings
  | revolts
  | falls

fn themes_of(temper: Temper) -> List<Theme> {
  own: List<Theme> = match temper {
    :founding => [:foundings, :weddings, :battles]
    :golden => [:bounties, :works, :weddings]
    :calm => [:weddings, :works, :battles]
    :hunger => [:famines, :usurpations, :battles]
    :war => [:battles, :conquests]
    :upheaval => [:usurpations, :conquests]
  }

  own + [:revolts, :falls]
}

fn Theme.includes(self, event: Event) -> Bool {
  match self {
    :foundings => event is :founded(_, _)
    :bounties => event is :bounty(_)
    :famines => event is :famine(_)
    :battles => event is :battle(_, _, _)
    :conquests => event is :border(_, _, _, :conquest)
    :usurpations => event is :crowned(_, _, :usurper)
    :works => event is :built(_, _, _, _)
    :weddings => event is :married(_, _, _, _)
    :revolts => event is :revolted(_, _)
    :falls => event is :fell(_, _)
  }
}

fn Theme.unit(self) -> Unit {
  match self {
    :bounties | :famines | :battles | :works | :weddings => :events
    :conquests => :provinces
    :foundings | :usurpations | :revolts | :falls => :realms
  }
}

// `next` is the age that followed, if this one is over.
pub fn survey(age: Age, next: read Age?, annals: Annals, island: Atlas) -> List<Sentence> {
  claim every sentence in result { annals.backs(sentence.evidence) }

  var told = List<Sentence>()
  for theme in themes_of(age.temper) {
    evidence = annals.find(age.first, age.last, event => theme.includes(event)) else continue
    told.push(
      sentences.sum_up(evidence, island, () => summary(theme, evidence, island), theme.unit())
    )
  }

  if next is some(successor) and tempers.was_brief(age) {
    told.push(brevity(age, successor, annals, island))
  }

  told
}

fn summary(theme: Theme, evidence: Evidence, island: Atlas) -> Text {
  (count, when) = (number(sentences.tally(evidence.entries, theme.unit())), dates(evidence))
  foremost = sentences.foremost(evidence)
  realm = island.name(foremost)
  share = sentences.share(evidence, event => event.subject() == foremost, theme.unit())
  names = evidence.entries.map(entry => Text(island.name(entry.event.subject())))
  match theme {
    :foundings => "{count} realms were founded {when}: {english.listed(names)}"
    :bounties => "{when} there were {count} rich harvests{aside(share, "in", realm)}"
    :famines => "{when} there were {count} failed harvests{aside(share, "in", realm)}"
    :battles => "{when} the realms fought {count} battles{aside(share, "won by", realm)}"
    :conquests => "{when} the sword won {provinces(evidence)}{aside(share, "for", realm)}"
    :usurpations => "{count} crowns were seized by usurpers, in {roll(evidence, island)}"
    :works => "{when} the realms built {count} great works{aside(share, "owed to", realm)}"
    :weddings => "there were {count} royal weddings {when}"
    :revolts => "{count} realms broke away: {roll(evidence, island)}"
    :falls => "{count} realms came to an end: {roll(evidence, island)}"
  }
}

// Returns a list such as "Vael in 12, Esk in 20 and Vael again in 31".
fn roll(evidence: Evidence, island: Atlas) -> Text {
  var items = List<Text>(), named = Set<Place>()
  for entry in evidence.entries {
    realm = entry.event.subject()
    items.push("{island.name(realm)}{if named.has(realm) { " again" } else { "" }} in {entry.year}")
    named.add(realm)
  }

  english.listed(items)
}

fn brevity(age: Age, next: Age, annals: Annals, island: Atlas) -> Sentence {
  omen = next.headings.all[0].name.evidence.first()
  Sentence {
    text: "The age lasted only {counted(age.years(), "year")}, and the next had begun by {omen.year}, when {wording.clause(omen, island)}.",
    evidence: tempers.turning(age, next, annals),
  }
}
