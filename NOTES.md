# Notes

## Rules that must always hold
1. Every sentence of the chronicle or of a book opens to events that were really recorded, and its
   dates and counts are exactly theirs. Only "No stories yet." doesn't open.
2. A title's words are true of the events that it opens to: a Triumph is a conquest, and an
   Inheritance is an inheritance.
3. Every year that has passed belongs to exactly one age.
4. When the chronicler changes its mind, what happened stays as it was.
5. Nothing that's written of a year depends on a later one. A past year's chronicle and books, and
   the Markdown when `S` says that it saved up to that year, are exactly those that there were then.
6. The map shows what the annals say: no province changes hands without an event.
7. Every recorded reign is in its realm's book exactly once, and in no other. The reigns leave no
   gap while the realm stood.
8. A world's number decides all of its events, in every version of the program, so a world that
   wasn't saved can be run again.
9. No year is ever added after 100000, and none is dropped from a save that already has more.
10. A saved history comes back as it was, and saving never erases years that were saved before. If
    later years are saved, `S` in a past year writes nothing.
11. `S` changes nothing in the world that's being read.
12. Each event of any sentence can be read at 80 by 24.

## The world
- A realm has the name of the province that is its seat, and falls when it loses that.
- Ordinary harvests aren't recorded, only rich ones and failed ones.

## Ages
- An age is recognized from the last ten years, and is dated from the first sign of it in those. So
  it takes five to ten years from the age before, which is given its final heading at that moment.
- An age's length counts its first year and its last. A reign's or an exile's is the later year
  less the earlier.
- An age's heading, and any former title, opens to the events that were known when it was written.
- A golden age is brief if it lasts under 25 years, and is then renamed as its realm's False Dawn or
  Brief Summer, even if that realm has fallen.
- If a golden age's realm doesn't stand at the end of the year of naming, the age is named for its
  first year, as "The Golden Age of 37".
- An age that ends, and would keep "The Golden Age of" or "The Quiet Days of" a realm or ruler, is
  renamed for its first year if that realm stood, or that ruler reigned, at the end of fewer than half
  of its years. Years after a realm rises again, or a ruler is restored, count too. The new heading
  opens to all of the age's rich harvests, or its weddings, births and works.
- A Lull quotes the next age's first heading, even once that's struck out. It opens to the events
  that made and ended its calm, and to all those of that heading, each once, in the annals' order.

## Episodes and sentences
- An episode is told in the chapter of its latest event, so it moves on while it's unfinished.
- An episode's first title is "The Rise of" or "The Empire of" only in a year when the realm gains
  more provinces than it loses, and "The Decline of" only when it loses more than it gains. Until
  then it has no name, and may never get one.
- A rise is renamed for its end only if the realm falls, or loses half of its gains. It's then "The
  Overreach of" if the realm takes a province by conquest among its events, and otherwise "The Waxing
  and Waning of".
- A rivalry that ends with one rival inheriting the other is "The Inheritance of B by A", and its
  closing sentence says that the seat was inherited. The same event may also make a Union of houses.
- A conquest of a rival isn't a Triumph if the victor's own realm passes to a third in the same year.
- A ruler's byname stays until another is earned, even if later events would no longer earn it.
- A count of provinces, realms or crowns counts each one once, so it may open to more events than
  that. What earns a title, such as a rise or a byname, is the number of border changes.
- A slain ruler under 16 "was killed in the war", and from 16 "fell in battle".
- In the chronicle and the books, someone is "in infancy" in the year of their birth.

## The realms' books
- The list has each realm that has stood by the year shown: standing ones in the legend's order, and
  then fallen ones by the year of their latest fall, latest first, and then alphabetically.
- A realm that falls and rises again has one book.
- Today has only unfinished wars, and for a fallen realm its latest fall. It ends with the living
  exiles who fled from the realm or to it, even if either realm has since fallen.
- The provinces open to the event that last gave it each, and a grudge to the latest that set it.
- Rulers has a line for each reign, so a restored ruler has several.
- Stories go by first year, and then in the order that they were named. A rivalry or a bond between
  houses belongs to both realms, and an exile to the realm that was fled.
- `r` stops time. From the chronicle it starts at the top of the list, in a book it goes back to the
  list, and in the list it goes back to the chronicle.
- The map marks the provinces of the realm that's chosen in the list, or whose book is open. One
  whose name has no room gets a star at its town, unless another's name is there.
- A book opens at Today, and ← and → stop at its first page and its last.
- A change of year keeps the chosen realm and the place on the page, and closes an opened line. If
  the realm hadn't yet arisen, it shows the top of the list.
- `e` also works in the events of one of a book's lines.

## Time and the screen
- Moving through the chronicle stops time. Running it again returns to the latest chapter.
- From a past year, time runs through the recorded years until it reaches the present.
- "The chronicle ends at year N." shows for six seconds when time reaches the end, when a save opens
  there, and again for `n`, `N` or Space. `]` and `p` never go past the present, so they don't say it.
- An opened line's events get at least six rows, and more if the chosen one needs them. The line is
  cut short with "…", only as far as that takes, and keeps one row however small the screen is.
- The map has 14 colors. A realm that rises while all of them are in use shares one.
- Below 70 columns, the map is only shown by `m`. At 80 by 24, the legend has room for seven realms.
  If there are more than fit, its last line counts the rest, as "and 2 more (r)".

## Saving
- Saving doesn't stop time. A save that fails says why, and if it was made by `q` and `y`, the
  question stays up.
- `q` and the farewell go by the last record that was loaded, written or found by a save, including
  the later years for which an `S` was refused. They don't notice that it has since been moved,
  damaged or saved by another copy. With later years unsaved, `q` asks "Save up to year 180 before
  leaving?" if there's no such record, and otherwise "Replace the save of year 170 with year 180?"
