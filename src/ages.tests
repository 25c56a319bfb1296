import ./annals { Annals }
import ./sentences { Sentence }

fn heading(year: Int, text: Str) -> Title {
  var annals = Annals()
  annals.add_year([:bounty(0)])
  evidence = annals.find(1, 1, _ => true) else panic("there's an event")
  Title { year, name: Sentence { text, evidence } }
}

test "a new age takes its first years from the one before, which keeps its old headings" {
  var divided = Ages(heading(1, "Dawn"))
  for _ in 0..19 { divided.add_year() }
  divided.begin(12, :war, heading(20, "Wars"))
  divided.revise(0, heading(20, "False Dawn"))
  divided.revise(1, heading(20, "Wars"))

  expect divided.all.map(age => (age.first, age.last)) == [(1, 11), (12, 20)]
  expect divided.all.map(age => age.headings.all.map(title => title.name.text))
    == [["Dawn", "False Dawn"], ["Wars"]]
}
