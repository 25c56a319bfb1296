import ./samples { ada, bors }

fn after(happened: [Event]) -> World {
  var world = World()
  world.pass_year(1, samples.founding())
  world.pass_year(2, happened)
  world
}

test "a conquest moves one province, and leaves a grudge that a marriage ends" {
  war: List<Event> = [
    :war(0, 1, :ambition),
    :battle(0, 1, 3),
    :peace(0, 1),
    :border(3, 1, 0, :conquest),
  ]
  expect after(war[..2]).wars == [War { attacker: 0, defender: 1, lead: 1 }]

  world = after(war)
  expect world.owner(3) == 0 and world.lands(1).size == 19 and world.wars.is_empty()
  expect world.realm(1).grudge == 0
  expect after(war + [:married(0, ada, "Col", 1)]).realm(1).grudge is none
}

test "a province that revolts becomes a realm with a color of its own, and can fall again" {
  revolt = samples.rise(14)
  expect Set.of(after(revolt).realms.map((_, realm) => realm.tincture)).size == 3

  world = after(revolt + [:war(14, 1, :hunger)] + samples.fall(14))
  expect world.realms.keys() == [0, 1] and world.wars.is_empty() and world.realm(0).grudge is none
}

test "what can't have happened is refused" {
  impossible: List<Event> = [
    :bounty(2),
    :founded(2, []),
    :battle(0, 1, 3),
    :war(0, 0, :ambition),
    :border(3, 0, 1, :conquest),
    :fell(0, 1),
    :crowned(0, bors, :usurper),
    :reign_ended(0, bors, :illness),
    :returned(0, ada),
    :revolted(2, 2),
    :born(0, ada),
    :exiled(0, Person { ..ada, number: 2 }, 1),

    // These can happen, but a year can't end on them.
    :reign_ended(0, ada, :illness),
    :border(1, 1, 0, :conquest),
    :revolted(2, 0),
  ]
  expect after([impossible[each(0..15)]]) fails Impossible { year: 2 }
}

test "an event is refused if just one thing about it is wrong" {
  child = Person { ..ada, number: 0, born: 2 }
  (before, event): (List<Event>, Event) = each(
    ([], :built(0, bors, :abbey, 2)),
    ([], :built(0, ada, :abbey, 3)),
    ([], :married(0, bors, "Col", 1)),
    ([], :married(0, ada, "Col", 2)),
    ([], :born(2, child)),
    ([], :born(0, Person { ..child, born: 1 })),
    ([], :born(0, Person { ..child, number: 1 })),
    ([], :revolted(2, 1)),
    ([], :revolted(0, 0)),
    ([], :founded(2, [])),
    ([], :peace(0, 1)),
    ([], :exiled(0, ada, 2)),
    ([], :exiled(0, Person { ..child, born: 3 }, 1)),
    ([:exiled(0, ada, 1)], :exiled(0, ada, 1)),
    ([:exiled(0, ada, 1), :returned(0, ada)], :died_in_exile(0, ada)),
    ([:war(0, 1, :hunger)], :war(1, 0, :revenge)),
    ([:reign_ended(0, ada, :slain)], :crowned(0, Person { ..ada, number: 3 }, :heir)),
    ([:reign_ended(0, ada, :slain)], :crowned(0, child, :heir)),
    ([:reign_ended(0, ada, :slain)], :crowned(0, Person { ..ada, born: 3 }, :heir)),
  )
  var world = after([])
  for earlier in before { world.apply(2, earlier) }
  expect world.apply(2, event) fails Impossible { year: 2 }
}

test "a realm can't fall with its ruler on the throne" {
  revolt = samples.rise(14)
  expect after(revolt + [:border(14, 14, 0, :conquest), :fell(14, 0)]) fails Impossible { year: 2 }
}

test "a year can't end with a realm's ruler or its heir in exile" {
  child = Person { ..ada, number: 0, born: 2 }
  expect after([:born(0, child), :exiled(0, each(ada, child), 1)]) fails Impossible { year: 2 }
}

test "no realm is founded twice, or on another's land" {
  var world = World()
  world.apply(1, :founded(0, [0, 2]))
  expect world.apply(1, each(Event.founded(0, [4]), :founded(1, [1, 2]))) fails Impossible {
    year: 1,
  }
}

test "any events are either applied or refused" (happened: List<Event>) {
  world = after(happened) catch e {
    expect e == Impossible { year: 2 }
    return
  }

  expect world.realms.keys().sum(realm => world.lands(realm).size) == atlas.province_count
}

test "hunger eases with time" {
  var world = after([:famine(0), :famine(0)])
  expect world.realm(0).grain == -2
  for year in 3..=20 { world.pass_year(year, []) }
  expect world.realm(0).grain == 0
}
