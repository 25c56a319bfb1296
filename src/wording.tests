import ./samples { ada, bors }

const heir = Person { ..ada, number: 0 }

fn told(event: Event) -> Text {
  samples.plain(describe(Entry { year: 10, event }, samples.sample_island))
}

test told {
  :founded(0, [0, 2])             => "A was founded, with two provinces."
  :revolted(0, 1)                 => "A broke away from B."
  :fell(0, 1)                     => "The realm of A passed to B."
  :bounty(0)                      => "A had a rich harvest."
  :famine(0)                      => "The harvest failed in A."
  :built(0, ada, :abbey, 2)       => "Queen Ada I of A built the abbey at C."
  :married(0, ada, "Col", 1)      => "Queen Ada I of A married Col of B."
  :born(0, ada)                   => "Ada was born heir to A."
  :crowned(1, bors, :usurper)     => "King Bors I seized the crown of B, aged 30."
  :reign_ended(1, bors, :slain)   => "King Bors I of B fell in battle, aged 30."
  :crowned(1, bors, :founder)     => "King Bors I took the new crown of B, aged 30."
  :crowned(1, bors, :heir)        => "King Bors I inherited the crown of B, aged 30."
  :crowned(1, bors, :chosen)      => "King Bors I was chosen by the lords of B, aged 30."
  :crowned(1, bors, :rebel)       => "King Bors I was crowned by the rebels of B, aged 30."
  :crowned(1, bors, :restored)    => "King Bors I won back the crown of B, aged 30."
  :reign_ended(0, ada, :old_age)  => "Queen Ada I of A died in bed, aged 30."
  :reign_ended(0, ada, :illness)  => "Queen Ada I of A died of a fever, aged 30."
  :reign_ended(0, ada, :murdered) => "Queen Ada I of A was murdered, aged 30."
  :reign_ended(0, ada, :deposed)  => "Queen Ada I of A was deposed, aged 30."
  :exiled(0, ada, 1)              => "Ada I fled from A to the court of B."
  :exiled(0, heir, 1)             => "The heir Ada fled from A to the court of B."
  :repulsed(0, ada)               => "Ada I tried to retake A and was driven off."
  :returned(0, ada)               => "Ada I came home to A."
  :died_in_exile(0, ada)          => "Ada I of A died in exile, aged 30."
  :war(0, 1, :hunger)             => "A made war on B for bread."
  :war(0, 1, :ambition)           => "A made war on B for glory."
  :war(0, 1, :revenge)            => "A made war on B for revenge."
  :battle(0, 1, 2)                => "A defeated B at C."
  :battle(0, 1, 1)                => "A defeated B at its own gates."
  :peace(0, 1)                    => "A and B made peace."
  :border(2, 0, 1, :conquest)     => "B took C from A."
  :border(0, 0, 1, :conquest)     => "B took the seat of A."
  :border(2, 0, 1, :dowry)        => "A gave C to B as a dowry."
  :border(2, 0, 1, :inheritance)  => "B inherited C from A."
  :border(0, 0, 1, :inheritance)  => "B inherited the seat of A."
  :border(2, 0, 1, :revolt)       => "C left A to join B."
  :border(1, 0, 1, :revolt)       => "A lost the province of B."
}

test "a ruler under 16 is killed in the war, and an older one falls in battle" {
  (seed, year, text): (u32, Int, Text) = each(
    (29, 29, "Queen Orla II of Halisle was killed in the war, aged 2."),
    (226, 17, "King Soren I of Orminster was killed in the war, aged 15."),
    (12, 69, "Queen Odile I of Quengard fell in battle, aged 16."),
  )
  history = samples.run(seed, year)
  expect history.annals.during(year, year).map(entry => describe(entry, history.island)).has(text)
}

test "a slain ruler's words suit their age, whatever it is" {
  age = each(0..100)
  how = if age >= 16 { "fell in battle" } else { "was killed in the war" }
  when = if age == 0 { "in infancy" } else { "aged {age}" }
  ruler = Person { ..ada, born: i32(10 - age) }
  expect told(:reign_ended(0, ruler, :slain)) == "Queen Ada I of A {how}, {when}."
}
