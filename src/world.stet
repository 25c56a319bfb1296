// How things stand. Only events and the passing of years change that, so the annals are enough to
// rebuild it.
import ./annals { Annals }
import ./atlas { Place }
import ./borders { Borders }
import ./events { Event, Person }
import ./names { Name }

// The number of colors that the map has for realms.
pub const tincture_count = 14

// Granaries are only so large, and hunger is only so deep.
const max_grain = 3

// Hunger eases once in this many years, even without a rich harvest.
const recovery_period = 6

pub data Realm {
  tincture: Size,
  ruler: Person? = none,  // A throne is empty only between two events of one year.
  heir: Person? = none,
  ally: Place? = none,    // the realm that the ruler's consort came from
  grudge: Place? = none,  // the last realm that attacked this one or took its land by force
  grain: Int = 0,         // This is negative in a hungry realm.
  last_peace: Int,        // the year that its last war ended, or that it was founded
}

// `lead` is the attacker's victories less the defender's.
pub data War { attacker: Place, defender: Place, lead: Int = 0 }
pub data Exile { realm: Place, person: Person, since: Int }

pub type World {
  borders: Borders = Borders(),
  pub readonly realms: Map<Place, Realm> = Map(),
  pub readonly wars: List<War> = [],
  pub readonly exiles: List<Exile> = [],
  last_numbers: Map<(Place, Name), u32> = Map(),
}

// An event doesn't follow from those before it, or a year ends with something left undone.
pub data Impossible { year: Int }

pub fn World.new() -> World { World {} }

pub fn World.owner(self, province: Place) -> Place { @borders.owners[province] }

pub fn World.lands(self, realm: Place) -> List<Place> {
  atlas.all_places().filter(province => @owner(province) == realm)
}

pub fn World.realms_by_size(self) -> List<Place> {
  @realms.keys().sorted_by(realm => -@lands(realm).size)
}

pub fn World.realm(self, realm: Place) -> read Realm {
  @realms.get(realm) else panic("only a standing realm is looked up")
}

pub fn World.ruler(self, realm: Place) -> Person {
  @realm(realm).ruler else panic("an empty throne is filled at once")
}

pub fn World.is_at_war(self, realm: Place) -> Bool { @wars.any(war => war.involves(realm)) }

pub fn War.involves(self, realm: Place) -> Bool { @attacker == realm or @defender == realm }

// Returns the number of the last ruler of that name, or 0 if there hasn't been one.
pub fn World.last_number(self, realm: Place, name: Name) -> u32 {
  @last_numbers.get((realm, name)) else 0
}

// After a failure, the world is left partway through the year.
pub fn World.pass_year(edit self, year: Int, happened: [Event]) {
  claim if succeeds {
    every place: Place {
      @owner(place) == borders.holder(place, old @owner(place), happened)
    }
  }

  for event in happened { @apply(year, event) }

  if year % recovery_period == 0 {
    for seat in @realms.keys() {
      if @realms[seat].grain < 0 { @realms[seat].grain += 1 }
    }
  }

  is_whole = @borders.owners.all(owner => @realms.has(owner))
    and @realms.all((seat, realm) => @owner(seat) == seat and realm.ruler is not none)
    and not @exiles.any(exile => @is_at_home(exile))
  if not is_whole { fail Impossible { year } }
}

pub fn World.apply(edit self, year: Int, event: Event) {
  claim if succeeds {
    every place: Place {
      @owner(place) == borders.holder(place, old @owner(place), [event])
    }
  }

  // Nobody gives away or loses a province that wasn't theirs.
  claim if succeeds and event is :border(province, from, _, _) { old @owner(province) == from }

  if not @allows(year, event) { fail Impossible { year } }

  @borders.apply(event)
  match event {
    :founded(realm, _) | :revolted(realm, _) => @add_realm(realm, year)
    :fell(realm, _) => @remove_realm(realm)
    :bounty(realm) => @realms[realm].grain = min(@realms[realm].grain + 1, max_grain)
    :famine(realm) => @realms[realm].grain = max(@realms[realm].grain - 1, -max_grain)
    :built(realm, _, _, _) => @realms[realm].grain = 0
    :married(realm, _, _, house) => {
      @realms[realm].ally = house
      @forgive(realm, house)
      @forgive(house, realm)
    }
    :born(realm, heir) => @realms[realm].heir = heir
    :crowned(realm, ruler, _) => {
      @realms[realm] = Realm { ..@realms[realm], ruler, heir: none }
      @last_numbers[(realm, ruler.name)] = max(ruler.number, @last_number(realm, ruler.name))
    }
    :reign_ended(realm, _, _) => @realms[realm] = Realm {
      ..@realms[realm],
      ruler: none,
      ally: none,
    }
    :exiled(realm, person, _) => @exiles.push(Exile { realm, person, since: year })
    :repulsed(_, _) => {}
    :returned(realm, person) | :died_in_exile(realm, person) =>
      @exiles.retain(exile => exile.realm != realm or exile.person != person)
    :war(attacker, defender, _) => @wars.push(War { attacker, defender })
    :battle(winner, loser, _) => for edit war in @wars {
      if war.involves(winner) and war.involves(loser) {
        war.lead += if war.attacker == winner { 1 } else { -1 }
      }
    }
    :peace(attacker, defender) => {
      @wars.retain(war => not (war.involves(attacker) and war.involves(defender)))
      @realms[attacker].last_peace = year
      @realms[defender].last_peace = year
    }
    :border(_, _, _, _) => {}
  }

  if grievance(event) is some((wronged, enemy)) { @realms[wronged].grudge = enemy }
}

// If the event gives a realm a grudge, returns that realm and its enemy.
pub fn grievance(event: Event) -> (Place, Place)? {
  match event {
    :revolted(wronged, enemy) | :war(enemy, wronged, _) => (wronged, enemy)
    :border(_, wronged, enemy, :conquest | :revolt) => (wronged, enemy)
    else => none
  }
}

fn World.allows(self, year: Int, event: Event) -> Bool {
  match event {
    :founded(realm, lands) =>
      year == 1 and not @realms.has(realm) and lands.all(land => not @realms.has(@owner(land)))
    :revolted(realm, against) =>
      @realms.has(against) and not @realms.has(realm) and @owner(realm) == against
    :fell(realm, to) =>
      @both_stand(realm, to) and @lands(realm).is_empty() and @realms[realm].ruler is none
    :bounty(realm) | :famine(realm) => @realms.has(realm)
    :born(realm, heir) => @realms.has(realm) and heir.number == 0 and heir.born == year
    :built(realm, ruler, _, site) => @reigns(realm, ruler) and @owner(site) == realm
    :married(realm, ruler, _, house) => @reigns(realm, ruler) and @both_stand(realm, house)
    :crowned(realm, ruler, _) => @realms.has(realm)
      and @realms[realm].ruler is none
      and ruler.born <= year
      and 1 <= ruler.number <= Int(@last_number(realm, ruler.name)) + 1
    :reign_ended(realm, ruler, _) => @reigns(realm, ruler)
    :exiled(realm, person, host) => @both_stand(realm, host)
      and not @is_exiled(realm, person)
      and person.born <= year
      and person.number <= @last_number(realm, person.name)
    :repulsed(realm, person) | :returned(realm, person) | :died_in_exile(realm, person) =>
      @is_exiled(realm, person)
    :war(a, b, _) => @both_stand(a, b) and not @are_fighting(a, b)
    :battle(a, b, _) | :peace(a, b) => @both_stand(a, b) and @are_fighting(a, b)
    :border(province, from, to, _) => @both_stand(from, to) and @owner(province) == from
  }
}

fn World.both_stand(self, a: Place, b: Place) -> Bool {
  a != b and @realms.has(a) and @realms.has(b)
}

fn World.reigns(self, realm: Place, ruler: Person) -> Bool {
  @realms.has(realm) and @realms[realm].ruler == some(ruler)
}

fn World.is_exiled(self, realm: Place, person: Person) -> Bool {
  @exiles.any(exile => exile.realm == realm and exile.person == person)
}

fn World.is_at_home(self, exile: Exile) -> Bool {
  home = @realms.get(exile.realm) else return false
  home.ruler == some(exile.person) or home.heir == some(exile.person)
}

pub fn World.are_fighting(self, a: Place, b: Place) -> Bool {
  @wars.any(war => war.involves(a) and war.involves(b))
}

// A realm that returns gets its old color back, if that's free.
fn World.add_realm(edit self, seat: Place, year: Int) {
  choices = List.filled_by(tincture_count, step => (seat + step) % tincture_count)
  tincture = choices.min_by(choice => @realms.count((_, realm) => realm.tincture == choice))
    else panic("there are tinctures")
  @realms[seat] = Realm { tincture, last_peace: year }
}

fn World.remove_realm(edit self, fallen: Place) {
  @realms.retain((seat, _) => seat != fallen)
  @wars.retain(war => not war.involves(fallen))
  for seat in @realms.keys() {
    @forgive(seat, fallen)
    if @realms[seat].ally == some(fallen) { @realms[seat].ally = none }
  }
}

fn World.forgive(edit self, realm: Place, other: Place) {
  if @realms[realm].grudge == some(other) { @realms[realm].grudge = none }
}

// The world that comes of the annals' events, if they can have happened.
spec fn made_from(annals: Annals) -> World? {
  decreases annals.year

  if annals.year == 0 { return World() }
  continued(try made_from(annals.previous()), annals)
}

pub spec fn left_by(annals: Annals, world: World) -> Bool {
  identical(made_from(annals), some(world))
}

// This never runs. It lets a claim call the real code.
fn continued(world: World, annals: Annals) -> World? {
  var next = copy world
  next.pass_year(annals.year, annals.events_of(annals.year)) catch _ { return none }
  next
}

pub proof fn owner_is_holder(annals: Annals, world: World, place: Place) {
  require left_by(annals, world)
  decreases annals.year

  claim world.owner(place) == borders.holder(place, place, annals.events())

  if annals.year > 0 and made_from(annals.previous()) is some(before) {
    owner_is_holder(annals.previous(), before, place)
    prove annals.events() == annals.previous().events() + annals.events_of(annals.year)
    borders.holders_follow(place, place, annals.previous().events(), annals.events_of(annals.year))
  }
}
