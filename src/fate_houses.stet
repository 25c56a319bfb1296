// Marriages, births and successions.
part of fate

const adulthood = 16
const last_fertile_age = 48

fn Turn.age_of(self, person: Person) -> Int { @year - person.born }

fn Turn.person(edit self, house: Place, age: Int) -> Person {
  sex = @one_of(Sex.all)
  name = names.person(edit @rng, sex, house)
  Person { name, sex, born: i32(@year - age), nature: @one_of(Nature.all) }
}

fn Turn.grown_person(edit self, house: Place) -> Person { @person(house, @rng.between(20, 48)) }

// A ruler who is restored keeps the number that they had.
fn Turn.crown(edit self, realm: Place, person: Person, right: Right) {
  number = if person.number > 0 {
    person.number
  } else {
    @state.last_number(realm, person.name) + 1
  }

  @record(:crowned(realm, Person { ..person, number }, right))
}

// A ruler marries into a neighbor's house, though seldom into one that either has a grudge against.
fn Turn.marry(edit self, realm: Place) {
  ruler = @state.ruler(realm)
  is_eligible = @state.realm(realm).ally is none and adulthood <= @age_of(ruler) <= last_fertile_age
  if not is_eligible or not @chance(250) { return }

  house = @rng.choice(@neighbors(realm)) else return
  is_bitter = @state.realm(realm).grudge == some(house) or @state.realm(house).grudge == some(realm)
  if @state.are_fighting(realm, house) or (is_bitter and not @chance(250)) { return }

  consort = names.person(edit @rng, if ruler.sex is :woman { :man } else { :woman }, house)
  @record(:married(realm, ruler, consort, house))
}

fn Turn.bear_heir(edit self, realm: Place) {
  is_hoping = @state.realm(realm).ally is not none and @state.realm(realm).heir is none
  if is_hoping and @age_of(@state.ruler(realm)) <= last_fertile_age and @chance(200) {
    @record(:born(realm, @person(realm, 0)))
  }
}

fn Turn.end_reign(edit self, realm: Place) {
  age = @age_of(@state.ruler(realm))
  if @chance(8 + 7 * max(age - 55, 0)) {
    @succeed(realm, if age >= 62 { :old_age } else { :illness })
  }
}

// The throne goes to the heir, and failing that to whomever the lords choose.
fn Turn.succeed(edit self, realm: Place, ending: Ending) {
  @record(:reign_ended(realm, @state.ruler(realm), ending))
  if @state.realm(realm).heir is some(heir) {
    @crown(realm, heir, :heir)
  } else {
    @crown(realm, @grown_person(realm), :chosen)
  }
}
