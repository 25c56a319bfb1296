// Marriages, births and successions.
part of fate

const adulthood = 16
const last_fertile_age = 48

fn Turn.age_of(self, person: Person) -> Int { @year - person.born }

fn Turn.person(edit self, house: Place, age: Int) -> Person {
  sex = @one_of(Sex.all)
  name = names.person(edit @rng, sex, house)
  Person { name, sex, born: i32(@year - age), nature: @one_of(Nature.all) }
}

fn Turn.grown_person(edit self, house: Place) -> Person { @person(house, @rng.between(20, 48)) }

// A ruler who is restored keeps the number that they had.
fn Turn.crown(edit self, realm: Place, person: Person, right: Right) {
  number = if person.number > 0 {
    person.number
  } else {
    @world.last_number(realm, person.name) + 1
  }

  @enact(:crowned(realm, Person { ..person, number }, right))
}

// A ruler marries into a neighbor's house, though seldom into one that either has a grudge against.
fn Turn.marry(edit self, realm: Place) {
  ruler = @world.ruler(realm)
  is_eligible = @world.realm(realm).ally is none and adulthood <= @age_of(ruler) <= last_fertile_age
  if not is_eligible or not @chance(250) { return }

  house = @rng.choice(@neighbors(realm)) else return
  is_bitter = @world.realm(realm).grudge == some(house) or @world.realm(house).grudge == some(realm)
  if @world.are_fighting(realm, house) or (is_bitter and not @chance(250)) { return }

  consort = names.person(edit @rng, if ruler.sex is :woman { :man } else { :woman }, house)
  @enact(:married(realm, ruler, consort, house))

  is_dowry_due = @world.lands(house).size > @world.lands(realm).size + 2 and @chance(200)
  if is_dowry_due and @frontier(house, realm).first_where(land => land != house) is some(dowry) {
    @enact(:border(dowry, house, realm, :dowry))
  }
}

fn Turn.bear_heir(edit self, realm: Place) {
  is_hoping = @world.realm(realm).ally is not none and @world.realm(realm).heir is none
  if is_hoping and @age_of(@world.ruler(realm)) <= last_fertile_age and @chance(200) {
    @enact(:born(realm, @person(realm, 0)))
  }
}

fn Turn.is_dying(edit self, person: Person) -> Bool {
  @chance(8 + 7 * max(@age_of(person) - 55, 0))
}

// A small realm with no heir may pass to the house that its ruler married into.
fn Turn.end_reign(edit self, realm: Place) {
  ruler = @world.ruler(realm)
  if not @is_dying(ruler) { return }

  ending: Ending = if @age_of(ruler) >= 62 { :old_age } else { :illness }
  is_dying_out = @world.realm(realm).heir is none and @world.lands(realm).size <= 5
  if is_dying_out and @world.realm(realm).ally is some(house) and @chance(600) {
    @enact(:reign_ended(realm, ruler, ending))
    @absorb(house, realm, :inheritance)
  } else {
    @succeed(realm, ending)
  }
}

// The throne goes to the heir, and failing that to whomever the lords choose.
fn Turn.succeed(edit self, realm: Place, ending: Ending) {
  @enact(:reign_ended(realm, @world.ruler(realm), ending))
  if @world.realm(realm).heir is some(heir) {
    @crown(realm, heir, :heir)
  } else {
    @crown(realm, @grown_person(realm), :chosen)
  }
}
