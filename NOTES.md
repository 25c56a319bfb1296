# Notes

## Rules that must always hold
1. Every sentence of the chronicle opens to events that were really recorded, and its dates and
   counts are exactly theirs.
2. Every year that has passed belongs to exactly one age.
3. When the chronicler changes its mind, what happened stays as it was.
4. What the chronicler wrote in a year depends on nothing that happened later.
5. The map shows what the record says: no province changes hands without an event.
6. A saved history comes back as it was, and saving never erases years that were saved before.
7. No year is ever added after 100000, and none is dropped from a save that already has more.
8. A title's words are true of the events that it opens to: a Triumph is a conquest, and an
   Inheritance is an inheritance.
9. Every world has exactly the events that it had in earlier versions.
10. Every recorded reign is in its realm's book exactly once, and in no other. The reigns leave no
    gap while the realm stood.
11. Every sentence of a book opens to recorded events, and its dates and counts are exactly theirs.
    Only "No stories yet." doesn't open.
12. A past year's book is exactly the book that there was in that year.
13. When `S` says that it saved up to the year on the screen, the Markdown is exactly the chronicle
    of that year, with no word of a later one.
14. `S` changes nothing in the world that's being read.
15. If later years are saved, `S` in a past year writes nothing.
16. Each event of any sentence can be read at 80 by 24.

## Other rules
- A world's number decides its whole history, so a world that wasn't saved can be run again.
- A realm has the name of the province that is its seat, and falls when it loses that.
- Ordinary harvests aren't recorded, only rich ones and failed ones.
- An age is recognized from the last ten years, and is dated from the first sign of it in those. So
  it takes five to ten years from the age before, which is given its final heading at that moment.
- A golden age is brief, and loses its name, if it lasts under 25 years.
- If a golden age's realm doesn't stand at the end of the year of naming, the age is named for its
  first year, as "The Golden Age of 37". If it proves brief, its new heading still names the realm.
- An age that ends, and would keep "The Golden Age of" or "The Quiet Days of" a realm or ruler, is
  renamed for its first year if that realm stood, or that ruler reigned, at the end of fewer than half
  of its years. Years after a realm rises again, or a ruler is restored, count too. The new heading
  opens to all of the age's rich harvests, or its weddings, births and works.
- A Lull opens to the events that made and ended its calm, and to all those of the heading that it
  quotes, each once, in the annals' order. Its words stay if that heading is later struck out.
- An age's length counts its first year and its last. A reign's or an exile's is the later year
  less the earlier.
- A count of provinces, realms or crowns counts each one once, so it may open to more events than
  that. What earns a title, such as a rise or a byname, is the number of border changes.
- An episode is told in the chapter of its latest event, so it moves on while it's unfinished.
- An episode's first title is "The Rise of" or "The Empire of" only in a year when the realm gains
  more provinces than it loses, and "The Decline of" only when it loses more than it gains. Until
  then it has no name, and may never get one. Its other titles, and all revisions, come in any year.
- A rise that ends in the realm's fall, or in the loss of half its gains, is "The Overreach of" only
  if the realm takes a province by conquest among its events. Otherwise it's "The Waxing and Waning
  of". One that just lapses keeps its title.
- A rivalry that ends with one rival inheriting the other is "The Inheritance of B by A", and its
  closing sentence says that the seat was inherited. The same event may also make a Union of houses.
- A conquest of a rival isn't a Triumph if the victor's own realm passes to a third in the same year.
- A slain ruler under 16 "was killed in the war", and from 16 "fell in battle".
- A ruler's byname stays until another is earned, even if later events would no longer earn it.
- An age's heading, and any former title, opens to the events that were known when it was written.
- Moving through the chronicle stops time. Running it again returns to the latest chapter.
- From a past year, time runs through the recorded years until it reaches the present.
- "The chronicle ends at year N." shows for six seconds when time reaches the end, when a save opens
  there, and again for `n`, `N` or Space. `]` and `p` never go past the present, so they don't say it.
- A save is both for carrying on and for reading.
- `s`, and `y` after `q`, save up to the present, whichever year is on the screen. If another copy of
  the program has saved more years of that world, its record is kept, and the Markdown is written
  from that. If that record can't be loaded, the save fails. In the present, `S` does the same.
- In a past year, `S` saves exactly that year, or fails. The years after the one that it saved count
  as unsaved.
- If the record has later years, whoever saved them, `S` in a past year says "Not saved: world-7.json
  goes up to year 200. Move it away first." Those years then count as saved, for `q` and the farewell.
  If that record can't be loaded, `S` says why instead, as `s` does, and they don't count.
- `S`, like `s`, doesn't stop time.
- Below its year, the Markdown warns that each save replaces it. No backup is kept.
- A save writes the Markdown first. If that fails, the record is left as it was.
- `q` asks whether to save any unsaved years: "Save up to year 180 before leaving?" if nothing is
  saved, and otherwise "Replace the save of year 170 with year 180?" It goes by the last record
  that was loaded, written or found by a save, so it doesn't notice one that has since been moved,
  damaged or saved by another copy. Ctrl-C and signals leave without saving.
- A save that can't be loaded ends the program with a message and exit code 1, and is left alone.
- An edited save loads as long as its events fit one another, even if the rules would never give them.
- An opened line's events get at least six rows, and more if the chosen one needs them. The line is
  cut short with "…", only as far as that takes. That goes for screens below 80 by 24 too, though the
  line always keeps a row.
- The map has 14 colors. A realm that rises while all of them are in use shares one.
- Below 70 columns, the map is only shown by `m`. At 80 by 24, the legend has room for seven realms.
  If there are more than fit, its last line counts the rest, as "and 2 more (r)".

## The realms' books
- The list has each realm that has stood by the year shown: standing ones in the legend's order, and
  then fallen ones by the year of their latest fall, latest first, and then alphabetically.
- A realm that falls and rises again has one book.
- Today has a realm's provinces, ruler, heir, unfinished wars and grudge, or else its latest fall.
  Then come the living exiles who fled from it or to it, even if either realm has since fallen.
- The provinces open to the event that last gave it each, and a grudge to the latest that set it.
- Someone who was born in the year shown is "in infancy", as in the chronicle.
- Rulers has a line for each reign, so a restored ruler has several.
- Stories go by first year, and then in the order that they were named. A rivalry or a bond between
  houses belongs to both realms, and an exile to the realm that was fled.
- `r` stops time, and starts at the top of the list. In a book it goes back to the list, and in the
  list to the chronicle. Space returns to the chronicle, and runs time.
- The map marks the provinces of the realm that's chosen in the list, or whose book is open. One
  whose name has no room gets a star at its town, unless another's name is there.
- A book opens at Today, and ← and → stop at its first page and its last.
- A change of year keeps the chosen realm, the page and the place on it, and closes an opened line.
  If the realm hadn't yet arisen, it shows the top of the list.
- `a`, `m` and `?` go back to the list or the book that they were pressed in. `c` leaves it.
- `e` works in a book, and in the events of one of its lines. It writes the book of the year shown,
  and replaces any earlier handout of that realm, whatever its year. It isn't a save.
