fn invented(seed: u32) -> Atlas {
  var rng = random.new(seed)
  invent(edit rng)
}

test "provinces have their own names and towns, and can all be reached by land" (seed: u32) {
  island = invented(seed)
  expect Set.of(island.provinces.map(province => province.name)).size == province_count

  var reached: List<Place> = [0], at = 0
  while at < reached.size {
    place = reached[at]
    expect island.province_at(island.town(place)) == place
    for neighbor in island.neighbors(place) {
      expect island.neighbors(neighbor).has(place)
      reached.push_unique(neighbor)
    }

    at += 1
  }

  expect reached.size == province_count
}

test "a seed always gives the same island, and another seed gives another" {
  expect invented(1) == invented(1) and invented(1) != invented(2)
}
