// Fact-checks what an episode's title says against the events that it cites. One that it doesn't
// know how to read fails the test.
import ./atlas { Place }
import ./audit { Reading }
import ./episode_audit { most_contested, while_reigning }
import ./events { Event, Person }
import ./history { History }
import ./plots { Plot }
import ./sentences { Title }
import ./wording

pub fn check(history: History, plot: Plot, it: Reading) {
  is_true = match plot {
    :rivalry(a, b) => is_true_of_rivalry(it, a, b)
    :fortune(realm, direction) =>
      it.places == [realm] and is_true_of_fortune(it, realm, is_rise: direction is :rise)
    :exile(realm, person) => it.text.ends_with(
      " of {wording.regnal_name(person)} of {history.island.name(realm)}"
    ) and is_true_of_exile(it)
    :reign(realm, ruler) => it.places == [realm]
      and it.text.starts_with("{wording.regnal_name(ruler)} the ")
      and is_true_of_reign(it, realm, ruler)
    :kinship(a, b) => it.places == [a, b] and is_true_of_kinship(it)
    :unrest(realm) => it.places == [realm] and it.says("Coronations")
  }

  if not is_true { panic("{it.text} isn't true of {it.cited}") }
}

// An episode's first title is news, so it mustn't go against what happened in its own year.
pub fn check_first(history: History, title: Title) {
  it = audit.read_back(history, title.name, title.name.evidence.first_year(), title.year)
  [realm] = it.places else return
  that_year = it.recorded.filter(entry => entry.year == title.year)
  gained = that_year.count(entry => entry.event is :border(_, _, to, _) and to == realm)
  lost = that_year.count(entry => entry.event is :border(_, from, _, _) and from == realm)
  is_untimely = if it.says("The Rise of") or it.says("The Empire of") {
    gained <= lost
  } else {
    it.says("The Decline of") and lost <= gained
  }

  if is_untimely {
    panic("{it.text} is named in {title.year}, with {gained} won and {lost} lost")
  }
}

fn is_true_of_rivalry(it: Reading, a: Place, b: Place) -> Bool {
  latest = it.cited[it.cited.size - 1].event
  wars = it.count(event => event is :war(_, _, _))
  if wars < 3 { return false }

  // Whether one rival inherited the other is looked up in the annals, and not in what's cited.
  for (realm, heir) in [(a, b), (b, a)] {
    bequest: List<Event> = [:border(realm, realm, heir, :inheritance), :fell(realm, heir)]
    if bequest.all(event => it.recorded.any(entry => entry.event == event)) {
      return it.says("The Inheritance of")
        and it.places == [realm, heir]
        and bequest.all(event => it.count(cited => cited == event) == 1)
    }
  }

  if it.says("The Triumph of") {
    return it.places is [victor, loser]
      and latest == :fell(loser, victor)
      and it.count(event => event == :border(loser, loser, victor, :conquest)) == 1
  }

  if it.says("The Struggle for") {
    return most_contested(it.cited).first()?.event is some(:border(prize, _, _, _))
      and it.places == [prize]
  }

  if it.places != [a, b] { return false }
  if it.says("The Reconciliation of") { return latest is :married(_, _, _, _) }
  it.says(if wars >= 5 { "The Long Feud of" } else { "The Rivalry of" })
}

fn is_true_of_fortune(it: Reading, realm: Place, is_rise: Bool) -> Bool {
  // These are the provinces that it has gained in a rise, or lost in a decline, less the others.
  var now = 0, most = 0
  for entry in it.cited {
    :border(_, from, to, _) = entry.event else continue
    now += if realm == (if is_rise { to } else { from }) { 1 } else { -1 }
    most = max(most, now)
  }

  has_fallen = it.count(event => event is :fell(fallen, _) and fallen == realm) > 0
  has_turned = now <= most / 2
  if most < 5 or it.span().size == 1 { return false }
  if is_rise and (has_fallen or has_turned) {
    conquests = it.count(event => event is :border(_, from, _, :conquest) and from != realm)
    return it.says(if conquests == 0 { "The Waxing and Waning of" } else { "The Overreach of" })
  }

  if is_rise {
    return it.says(if most >= 10 { "The Empire of" } else { "The Rise of" })
  }

  if has_fallen { return it.says("The Decline and Fall of") }
  it.says(if has_turned { "The Ordeal and Recovery of" } else { "The Decline of" })
}

fn is_true_of_exile(it: Reading) -> Bool {
  years = it.cited[it.cited.size - 1].year - it.cited[0].year
  if it.count(event => event is :returned(_, _)) > 0 {
    return it.says(if years >= 15 { "The Long Road Home of" } else { "The Return of" })
  }

  if it.count(event => event is :died_in_exile(_, _)) == 0 { return it.says("The Exile of") }
  has_tried = it.count(event => event is :repulsed(_, _)) > 0
  it.says(if has_tried { "The Lost Cause of" } else { "The Foreign Grave of" })
}

fn is_true_of_reign(whole_years: Reading, realm: Place, ruler: Person) -> Bool {
  it = Reading { ..whole_years, cited: while_reigning(whole_years.cited, realm, ruler) }
  works = it.count(event => event is :built(_, _, _, _))
  won = it.count(event => event is :border(_, _, to, :conquest) and to == realm)
  lost = it.count(event => event is :border(_, from, _, _) and from == realm)
  if it.says("the Rash,") { return lost >= won >= 7 }
  if it.says("the Great,") { return won >= 7 and won > lost and works >= 2 }
  if it.says("the Conqueror,") { return won >= 7 and won > lost }
  if it.says("the Builder,") { return works >= 3 }
  if it.says("the Unlucky,") { return lost > won and worst_deficit(it, realm) >= 7 }
  it.says("the Enduring,") and it.cited[it.cited.size - 1].year - it.cited[0].year >= 65
}

// A byname stays until another is earned, so an unlucky ruler may since have won a little back.
fn worst_deficit(it: Reading, realm: Place) -> Int {
  var deficit = 0, worst = 0
  for entry in it.cited {
    :border(_, from, _, means) = entry.event else continue
    if from == realm { deficit += 1 } else if means is :conquest { deficit -= 1 }
    worst = max(worst, deficit)
  }

  worst
}

fn is_true_of_kinship(it: Reading) -> Bool {
  if it.count(event => event is :border(_, _, _, :inheritance)) > 0 {
    return it.says("The Union of")
  }

  has_fought = it.count(event => event is :war(_, _, _)) > 0
  it.count(event => event is :married(_, _, _, _)) >= 3
    and it.says(if has_fought { "The Broken Bond of" } else { "The Entwined Houses of" })
}
