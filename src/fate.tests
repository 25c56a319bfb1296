import ./samples
import ./world

test "a world opens with seven ruled realms that share the whole island" (seed: u32) {
  world = samples.run(seed, 1).world
  expect world.realms.size == 7
  expect world.realms.keys().sum(realm => world.lands(realm).size) == atlas.province_count
}

test "a seed always gives the same history" {
  expect samples.run(5, 100).annals.entries == samples.run(5, 100).annals.entries
  expect samples.run(5, 100).annals.entries != samples.run(6, 100).annals.entries
}

test "harvests, works, marriages, births and successions all happen" {
  happened = samples.run(1, 200).annals.entries.map(entry => entry.event)
  expect happened.any(event => event is :bounty(_)) and happened.any(event => event is :famine(_))
  expect happened.any(event => event is :built(_, _, _, _))
  expect happened.any(event => event is :married(_, _, _, _))
  expect happened.any(event => event is :crowned(_, _, :heir))
  expect happened.any(event => event is :crowned(_, _, :chosen))
}

test "rulers of one name are numbered in turn, and no child marries" (seed: u32) {
  var crowned = Map<(Place, Text), Int>(), exile_number = 0
  for entry in samples.run(seed, 300).annals.entries {
    if entry.event is :married(_, ruler, _, _) { expect entry.year - ruler.born >= 16 }
    if entry.event is :returned(_, exile) { exile_number = exile.number }
    if entry.event is :crowned(realm, ruler, right) {
      if right is :restored and exile_number > 0 {
        expect ruler.number == exile_number
      } else {
        crowned.increment((realm, ruler.name))
        expect ruler.number == crowned[(realm, ruler.name)]
      }
    }
  }
}

test "realms fall and others rise, and no single one swallows the island for good" {
  history = samples.run(each(1, 2, 3), 1500)
  late = history.annals.during(1000, 1500)
  expect late.any(entry => entry.event is :fell(_, _))
  expect late.any(entry => entry.event is :revolted(_, _))
  expect 3 <= history.world.realms.size <= world.tincture_count
}

test "the map is what the recorded border changes add up to" (seed: u32) {
  history = samples.run(seed, 300)
  for province in atlas.all_places() {
    var holder: Place? = none
    for entry in history.annals.entries {
      if entry.event is :founded(realm, lands) and lands.has(province) { holder = realm }
      if entry.event is :border(moved, from, to, _) and moved == province {
        expect holder == from
        holder = to
      }
    }

    expect holder == history.world.owner(province)
  }
}

test "some exiles return, some are beaten off and some die abroad" {
  happened = samples.run(1, 1000).annals.entries.map(entry => entry.event)
  expect happened.any(event => event is :crowned(_, _, :restored))
  expect happened.any(event => event is :repulsed(_, _))
  expect happened.any(event => event is :died_in_exile(_, _))
}

test "land passes by each of the four means" {
  means = each(Means.all)
  expect samples.run(1, 1000).annals.entries
    .any(entry => entry.event is :border(_, _, _, how) and how == means)
}
