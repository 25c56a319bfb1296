// Usurpers, and the exiles that they make.
part of fate

// Plotters like a child on the throne, and a hungry people.
fn Turn.plot(edit self, realm: Place) {
  ruler = @world.ruler(realm)
  weakness = (if @age_of(ruler) < adulthood { 30 } else { 0 })
    + (if @world.realm(realm).grain < -1 { 10 } else { 0 })
  if not @chance(2 + weakness) { return }

  if @chance(650) { @depose(realm) } else { @enact(:reign_ended(realm, ruler, :murdered)) }
  @crown(realm, @grown_person(realm), :usurper)
}

// A deposed ruler flees, or sends the heir if too old to hope for a return. They go to the
// consort's house if they can, and never to the realm that beat them.
fn Turn.depose(edit self, realm: Place, conqueror: Place? = none) {
  ruler = @world.ruler(realm)
  fugitive = if @age_of(ruler) < 50 { some(ruler) } else { @world.realm(realm).heir }
  refuges = @world.realms.keys().filter(other => other != realm and some(other) != conqueror)
  host =
    refuges.first_where(other => some(other) == @world.realm(realm).ally) else @rng.choice(refuges)
  @enact(:reign_ended(realm, ruler, :deposed))
  if fugitive is some(exile) and host is some(refuge) { @enact(:exiled(realm, exile, refuge)) }
}

// An exile needs this many years to gather friends.
const years_to_prepare = 4

fn Turn.bide_time(edit self, exile: Exile) {
  if @is_dying(exile.person) { return @enact(:died_in_exile(exile.realm, exile.person)) }

  is_ready = @year - exile.since >= years_to_prepare and @age_of(exile.person) >= adulthood
  if not is_ready or not @chance(if exile.person.nature is :bold { 70 } else { 35 }) { return }

  is_welcome = @chance(if @world.realm(@world.owner(exile.realm)).grain < 0 { 650 } else { 400 })
  if is_welcome { @restore(exile) } else { @enact(:repulsed(exile.realm, exile.person)) }
}

// The exile takes back the throne, or raises the realm again if it has fallen.
fn Turn.restore(edit self, exile: Exile) {
  realm = exile.realm
  @enact(:returned(realm, exile.person))
  if @world.realms.has(realm) {
    @enact(:reign_ended(realm, @world.ruler(realm), :deposed))
  } else {
    @secede(realm, @world.owner(realm))
  }

  @crown(realm, exile.person, :restored)
}
