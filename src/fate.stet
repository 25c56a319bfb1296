// The simple rules by which things happen. They know nothing of the chronicler.
part fate_exiles, fate_houses, fate_wars

import random { Rng }
import ./atlas { Atlas, Place }
import ./events { Ending, Event, Means, Nature, Person, Right, Sex, Work }
import ./names
import ./world { Exile, Realm, War, World }

// A year in the making. It has its own copy of the world, so all that leaves it is its events.
type Turn { island: read Atlas, year: Int, rng: Rng, world: World, happened: List<Event> = [] }

// A seed has a separate stream of numbers for each of these, in each year.
type Purpose = island | events | climate

fn dice(seed: u32, purpose: Purpose, year: Int) -> Rng {
  random.stream(seed, year * Purpose.all.size + Int(purpose))
}

pub fn invent_island(seed: u32) -> Atlas {
  var rng = dice(seed, :island, 0)
  atlas.invent(edit rng)
}

// No dice are carried from one year to the next, so a saved world goes on just as it would have.
pub fn decide_year(seed: u32, year: Int, island: Atlas, world: World) -> List<Event> {
  var turn = Turn { island, year, rng: dice(seed, :events, year), world }
  if year == 1 {
    turn.found_realms()
    return turn.happened
  }

  weather = climate(seed, year)
  for realm in turn.world.realms.keys() {
    turn.reap(realm, weather)
    turn.build(realm)
    turn.marry(realm)
    turn.bear_heir(realm)
    turn.plot(realm)
    turn.revolt(realm)
    turn.declare_war(realm)
  }

  for war in copy turn.world.wars { turn.wage(war) }
  for realm in turn.world.realms.keys() { turn.end_reign(realm) }
  for exile in world.exiles { turn.bide_time(exile) }

  turn.happened
}

fn Turn.enact(edit self, event: Event) {
  @world.apply(@year, event) catch _ { panic("the rules allowed {event}, which can't happen") }
  @happened.push(event)
}

// Every chance in the rules is given per thousand, for one year.
fn Turn.chance(edit self, per_thousand: Int) -> Bool { @rng.below(1000) < per_thousand }

fn Turn.one_of<T: Copy>(edit self, choices: [T]) -> T {
  @rng.choice(choices) else panic("there's something to choose from")
}

const first_realm_count = 7

// The seats are far apart, and the realms take turns to claim the nearest province beside them.
fn Turn.found_realms(edit self) {
  var seats: List<Place> = [@one_of(atlas.all_places())]
  while seats.size < first_realm_count {
    seats.push(
      atlas.all_places().max_by(place => seats.map(seat => @distance(seat, place)).min() else 0)
        else panic("there are provinces")
    )
  }

  var lands: List<List<Place>> = seats.map(seat => [seat]), claimed = Set.of(seats)
  while claimed.size < atlas.province_count {
    for at, seat in seats {
      free = lands[at]
        .flat_map(land => copy @island.neighbors(land))
        .filter(place => not claimed.has(place))
      nearest = free.min_by(place => @distance(seat, place)) else continue
      lands[at].push(nearest)
      claimed.add(nearest)
    }
  }

  for at, seat in seats {
    @enact(:founded(seat, lands[at]))
    @crown(seat, @grown_person(seat), :founder)
  }
}

fn Turn.distance(self, a: Place, b: Place) -> Int {
  atlas.distance_squared(@island.town(a), @island.town(b))
}

// Returns the other realms that border this one.
fn Turn.neighbors(self, realm: Place) -> List<Place> {
  var found = List<Place>()
  for land in @world.lands(realm) {
    for beside in @island.neighbors(land) {
      if @world.owner(beside) != realm { found.push_unique(@world.owner(beside)) }
    }
  }

  found
}

const climate_period = 22

// The whole island's weather drifts between -100, which is harsh, and 100, which is kind.
fn climate(seed: u32, year: Int) -> Int {
  period = year / climate_period
  var this_period = dice(seed, :climate, period), next_period = dice(seed, :climate, period + 1)
  (from, to) = (this_period.between(-100, 100), next_period.between(-100, 100))
  from + (to - from) * (year % climate_period) / climate_period
}

// An ordinary harvest isn't recorded.
fn Turn.reap(edit self, realm: Place, weather: Int) {
  trampled = if @world.is_at_war(realm) { 50 } else { 0 }
  if @chance(25 + 3 * max(-weather, 0) + trampled) {
    @enact(:famine(realm))
  } else if @chance(35 + 3 * max(weather, 0)) {
    @enact(:bounty(realm))
  }
}

fn Turn.build(edit self, realm: Place) {
  if @world.realm(realm).grain < 2 or @world.is_at_war(realm) { return }

  ruler = @world.ruler(realm)
  if @chance(if ruler.nature is :devout { 250 } else { 60 }) {
    @enact(:built(realm, ruler, @one_of(Work.all), @one_of(@world.lands(realm))))
  }
}
