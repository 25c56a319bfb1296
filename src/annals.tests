// Year 3 is blank.
fn sample() -> Annals {
  var annals = Annals()
  annals.add_year([:bounty(1), :famine(2)])
  annals.add_year([:famine(1)])
  annals.add_year([])
  annals.add_year([:famine(2), :bounty(2), :famine(1)])
  annals
}

test "evidence has every wanted event of its years, with their count and dates" {
  famines = sample().find(2, 4, event => event is :famine(_)) else panic("there are three")
  expect (famines.count(), famines.first_year(), famines.last_year()) == (3, 2, 4)
  expect famines.only(event => event is :famine(2))?.entries
    == [Entry { year: 4, event: :famine(2) }]
  expect famines.only(event => event is :bounty(_)) is none
}

test "there's no evidence of a blank year, a backward span or the future" {
  (first, last) = each((3, 3), (4, 1), (5, 1_000_000), (-9, 0))
  expect sample().find(first, last, _ => true) is none
}
