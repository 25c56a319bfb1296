// The division of time into ages. Whatever the chronicler makes of the years, it can only lengthen
// the present age or split it in two, so the ages always cover them.
import ./annals { Annals }
import ./sentences { Title, Titles }

pub type Temper = founding | golden | calm | hunger | war | upheaval

// An age includes its first year and its last.
pub data Age { first: Int, last: Int, temper: Temper, headings: Titles }

pub fn Age.years(self) -> Int { @last - @first + 1 }

pub type Ages { pub readonly all: List<Age> }
  claim @all.size > 0 and @all[0].first == 1
  claim every age in @all { age.first <= age.last }
  claim every i in 1..@all.size { @all[i].first == @all[i - 1].last + 1 }

// The first age starts with just year 1.
pub fn Ages.new(take heading: Title) -> Ages {
  claim result.all.size == 1 and result.last_year() == 1
  claim result.all[0].headings.all == [heading]

  Ages { all: [Age { first: 1, last: 1, temper: :founding, headings: Titles(heading) }] }
}

pub fn Ages.present(self) -> read Age { @all[@all.size - 1] }

pub fn Ages.last_year(self) -> Int { @present().last }

// The ages that are over.
spec fn Ages.past(self) -> [Age] { @all[..@all.size - 1] }

pub fn Ages.add_year(edit self) {
  claim @past() == (old self).past()
  claim @present() == Age { ..(old self).present(), last: old @last_year() + 1 }

  @all[@all.size - 1].last += 1
}

// An age is only recognized some years after it began, so it takes those from the age before it.
pub fn Ages.begin(edit self, first: Int, temper: Temper, take heading: Title) {
  require @present().first < first <= @last_year()

  // The age that ends loses those years, and no other age or heading changes.
  claim @past() == (old self).past() + [Age { ..(old self).present(), last: first - 1 }]
  claim @present().first == first and @last_year() == old @last_year()
  claim @present().temper == temper and @present().headings.all == [heading]

  age = Age { first, last: @last_year(), temper, headings: Titles(heading) }
  @all[@all.size - 1].last = first - 1
  @all.push(age)
}

pub fn Ages.revise(edit self, at: Size, heading: Title) {
  require at < @all.size

  claim @all.size == old @all.size
  claim every i in 0..@all.size {
    if i != at { @all[i] == (old @all)[i] }
  }

  claim @all[at] == Age { ..(old @all)[at], headings: @all[at].headings }
  claim @all[at].headings.all == (old @all)[at].headings.followed_by(heading)

  @all[at].headings.revise(heading)
}

// Says whether these ages are the earlier ones after one more reading of the annals. One that was
// over is just as it was, and the one that was running keeps its first year and its old headings.
pub spec fn Ages.only_add_to(self, earlier: Ages, annals: Annals) -> Bool {
  running = earlier.all.size - 1
  running < @all.size
    and (every i in 0..running { @all[i] == earlier.all[i] })
    and @all[running].first == earlier.all[running].first
    and @all[running].temper == earlier.all[running].temper
    and @all[running].headings.only_add_to(earlier.all[running].headings.all, annals)
    and every i in running + 1..@all.size { @all[i].headings.only_add_to([], annals) }
}

// No year is left out or told twice, and no age reaches into the future.
pub proof fn each_year_has_one_age(ages: Ages, year: Int) {
  claim ages.all.count(age => age.first <= year <= age.last)
    == if 1 <= year <= ages.last_year() { 1 } else { 0 }
}
