// Puts an event into words, and says nothing that the event doesn't.
import ./annals { Entry }
import ./atlas { Atlas, Place }
import ./english
import ./events { Cause, Ending, Event, Person, Right }

// A ruler who is younger than this isn't said to have fought.
const fighting_age = 16

pub fn regnal_name(person: Person) -> Text {
  if person.number == 0 { person.name } else { "{person.name} {english.roman(person.number)}" }
}

pub fn titled(ruler: Person) -> Text {
  "{if ruler.sex is :woman { "Queen" } else { "King" }} {regnal_name(ruler)}"
}

// Returns a clause with no date and no full stop, which may not begin with a capital.
pub fn clause(entry: Entry, island: Atlas) -> Text {
  match entry.event {
    :founded(realm, lands) =>
      "{island.name(realm)} was founded, with {english.counted(lands.size, "province")}"
    :revolted(realm, against) => "{island.name(realm)} broke away from {island.name(against)}"
    :fell(realm, to) => "the realm of {island.name(realm)} passed to {island.name(to)}"
    :bounty(realm) => "{island.name(realm)} had a rich harvest"
    :famine(realm) => "the harvest failed in {island.name(realm)}"
    :built(realm, ruler, work, site) =>
      "{titled(ruler)} of {island.name(realm)} built the {work.name} at {island.name(site)}"
    :married(realm, ruler, consort, house) =>
      "{titled(ruler)} of {island.name(realm)} married {consort} of {island.name(house)}"
    :born(realm, heir) => "{heir.name} was born heir to {island.name(realm)}"
    :crowned(realm, ruler, right) =>
      "{titled(ruler)} {accession(right)} {island.name(realm)}, {aged(ruler, entry.year)}"
    :reign_ended(realm, ruler, ending) => {
      how = how_ended(ruler, ending, entry.year)
      "{titled(ruler)} of {island.name(realm)} {how}, {aged(ruler, entry.year)}"
    }
    :exiled(realm, exile, host) => "{if exile.number == 0 { "the heir " } else { "" }}{regnal_name(exile)} fled from {island.name(realm)} to the court of {island.name(host)}"
    :repulsed(realm, exile) =>
      "{regnal_name(exile)} tried to retake {island.name(realm)} and was driven off"
    :returned(realm, exile) => "{regnal_name(exile)} came home to {island.name(realm)}"
    :died_in_exile(realm, exile) =>
      "{regnal_name(exile)} of {island.name(realm)} died in exile, {aged(exile, entry.year)}"
    :war(attacker, defender, cause) =>
      "{island.name(attacker)} made war on {island.name(defender)} {motive(cause)}"
    :battle(winner, loser, field) if field == loser =>
      "{island.name(winner)} defeated {island.name(loser)} at its own gates"
    :battle(winner, loser, field) =>
      "{island.name(winner)} defeated {island.name(loser)} at {island.name(field)}"
    :peace(a, b) => "{island.name(a)} and {island.name(b)} made peace"
    :border(province, from, to, means) => {
      (land, giver, taker) = (island.name(province), island.name(from), island.name(to))
      match means {
        :conquest if province == from => "{taker} took the seat of {giver}"
        :conquest => "{taker} took {land} from {giver}"
        :dowry => "{giver} gave {land} to {taker} as a dowry"
        :inheritance if province == from => "{taker} inherited the seat of {giver}"
        :inheritance => "{taker} inherited {land} from {giver}"
        :revolt if province == to => "{giver} lost the province of {land}"
        :revolt => "{land} left {giver} to join {taker}"
      }
    }
  }
}

pub fn describe(entry: Entry, island: Atlas) -> Text {
  "{english.capitalized(clause(entry, island))}."
}

pub fn aged(person: Person, year: Int) -> Text {
  if year == person.born { "in infancy" } else { "aged {year - person.born}" }
}

table accession(right: Right) -> Str {
  :founder  => "took the new crown of"
  :heir     => "inherited the crown of"
  :chosen   => "was chosen by the lords of"
  :usurper  => "seized the crown of"
  :rebel    => "was crowned by the rebels of"
  :restored => "won back the crown of"
}

// Returns how a reign ended in that year, such as "died in bed".
pub fn how_ended(ruler: Person, ending: Ending, year: Int) -> Str {
  departure(ending, is_child: year - ruler.born < fighting_age)
}

table departure(ending: Ending, is_child: Bool) -> Str {
  :old_age  | _     => "died in bed"
  :illness  | _     => "died of a fever"
  :slain    | true  => "was killed in the war"
  :slain    | false => "fell in battle"
  :murdered | _     => "was murdered"
  :deposed  | _     => "was deposed"
}

table motive(cause: Cause) -> Str {
  :ambition => "for glory"
  :revenge  => "for revenge"
  :hunger   => "for bread"
}
