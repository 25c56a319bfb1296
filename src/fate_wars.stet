// Wars, and the borders that they move.
part of fate

// A realm starts no war for this many years after its last one.
const rest_after_war = 4

// Hunger and grudges start wars, and full granaries and marriages hold them off.
fn Turn.declare_war(edit self, realm: Place) {
  Realm { grain, grudge, ally, last_peace, .. } = copy @world.realm(realm)
  ruler = @world.ruler(realm)
  is_ready = @year - last_peace > rest_after_war and @age_of(ruler) >= adulthood
  if not is_ready or @world.is_at_war(realm) { return }

  eagerness = (if ruler.nature is :bold { 55 } else { 16 }) + (if grudge is none { 0 } else { 30 })
  if not @chance(if grain > 0 { eagerness / 4 } else { eagerness }) { return }

  targets = @neighbors(realm).filter(other => some(other) != ally or ruler.nature is :bold)
  if grudge is some(enemy) and targets.has(enemy) and @chance(850) {
    @enact(:war(realm, enemy, :revenge))
  } else if @rng.choice(targets) is some(target) {
    @enact(:war(realm, target, if grain < -1 { :hunger } else { :ambition }))
  }
}

fn Turn.strength(self, realm: Place) -> Int {
  boldness = if @world.ruler(realm).nature is :bold { 4 } else { 0 }
  5 + @world.lands(realm).size + @world.realm(realm).grain + boldness
}

// A war goes on until one side is three victories ahead, or both are tired of it.
fn Turn.wage(edit self, war: War) {
  // Another war may have ended one of the realms earlier in the year.
  if not @world.are_fighting(war.attacker, war.defender) or not @chance(800) { return }

  (attack, defense) = (@strength(war.attacker), @strength(war.defender))
  attacker_wins = @rng.below(attack + defense) < attack
  (winner, loser) = sides(war, attacker_wins)
  @enact(:battle(winner, loser, @frontier(loser, winner).first() else loser))
  if @chance(35) { @succeed(loser, :slain) }

  lead = war.lead + if attacker_wins { 1 } else { -1 }
  if lead.abs() >= 3 or @chance(220) {
    @enact(:peace(war.attacker, war.defender))
    (victor, vanquished) = sides(war, lead > 0)
    @take_spoils(victor, vanquished, lead.abs())
  }
}

fn sides(war: War, is_attacker_first: Bool) -> (Place, Place) {
  if is_attacker_first { (war.attacker, war.defender) } else { (war.defender, war.attacker) }
}

// Returns the provinces of a realm that border its enemy, with the most surrounded first.
fn Turn.frontier(self, realm: Place, enemy: Place) -> List<Place> {
  @world.lands(realm)
    .filter(land => @sides_facing(land, enemy) > 0)
    .sorted_by(land => -1000 * @sides_facing(land, enemy) / @island.neighbors(land).size)
}

fn Turn.sides_facing(self, province: Place, realm: Place) -> Int {
  @island.neighbors(province).count(beside => @world.owner(beside) == realm)
}

// The victor takes a province for each victory that it's ahead. A seat is only taken with the
// whole realm.
fn Turn.take_spoils(edit self, victor: Place, vanquished: Place, lead: Int) {
  if @world.lands(vanquished).size <= lead and @neighbors(vanquished).has(victor) {
    @depose(vanquished, conqueror: victor)
    return @absorb(victor, vanquished, :conquest)
  }

  for _ in 0..lead {
    prize = @frontier(vanquished, victor).first_where(land => land != vanquished) else return
    @enact(:border(prize, vanquished, victor, :conquest))
  }
}

fn Turn.absorb(edit self, successor: Place, realm: Place, means: Means) {
  for land in @world.lands(realm) { @enact(:border(land, realm, successor, means)) }
  @enact(:fell(realm, successor))
}

// Large realms and hungry ones come apart, beginning at the province farthest from the seat.
fn Turn.revolt(edit self, realm: Place) {
  lands = @world.lands(realm)
  hunger = max(-@world.realm(realm).grain, 0)
  if lands.size < 6 or not @chance((lands.size - 5) * (2 + hunger)) { return }

  seat = lands.max_by(land => @distance(realm, land)) else panic("there are lands")
  if seat == realm { return }

  @secede(seat, realm)
  @crown(seat, @grown_person(seat), :rebel)
}

// A province breaks away, with up to a third of its master's lands.
fn Turn.secede(edit self, seat: Place, master: Place) {
  followers = @world.lands(master).size / 3 - 1
  @enact(:revolted(seat, master))
  @enact(:border(seat, master, seat, :revolt))
  for _ in 0..followers {
    follower = @frontier(master, seat).first_where(land => land != master) else return
    @enact(:border(follower, master, seat, :revolt))
  }
}
