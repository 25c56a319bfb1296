# Reviews

## 2027-01-09, at 046ffd4
Two small bugs. Neither loses data, and I saw no panic and no fault in `S`.

### Bugs
1. **A "Lull" heading can name a realm that's in none of its events.**
   - Input: world 149, in year 40. Press `c`, Home, ↓, Enter and Enter, to open "The Lull before the
     Wars of Grimcombe" (11–21).
   - Right answer: its events bear out its words, so they show Grimcombe at war. SPEC.md has every
     claim rest on recorded events, and rule 8 of NOTES.md has a title's words be true of the events
     that it opens to.
   - What it did: it showed just "11 Wynne was born heir to Hestor" and "22 Thorncrag defeated Irmarch
     at Drayhaven". The heading is true of the annals, but nothing that it opens to mentions Grimcombe.
     In worlds 1 to 300, up to year 1000, that goes for 41 of the 702 Lulls, and for no other line.
2. **At 80 by 24, a very long sentence leaves no room to read its events.**
   - Input: world 46001, in year 1383, at 80 by 24. Press Home, ↓, ↓ and Enter, to open "Eleven crowns
     were seized by usurpers, in Lynlow in 1067, …".
   - Right answer: its 33 events can be read. SPEC.md says that any sentence can be opened to show its
     events, and README.md that the program fits 80 by 24.
   - What it did: the sentence filled the pane, and the events got one row. Each shows only its first
     half, as "1067 Queen Maud IV seized the crown of", without the realm, and ↓ goes on to the next
     event. At 80 by 30 they can be read. It's rare: this sentence has 715 characters, and the next
     longest in 70,000 worlds of 1,500 years has 570.

### For the owner to decide
I saw each of these. All but the last two are in README.md or NOTES.md.
- **`S` is refused once a later year is saved,** which is the open question in NOTES.md. That includes
  changing your mind: after `S` in 170, `[` and `S` give "it already has later years, up to 170". In a
  reopened world it rules out every year before the save. Moving the record away works.
- **`q` and then `y` undo an `S`.** After `S` in 170 of 180, `q` asks "Save the history before leaving?",
  and `y` replaces the players' Markdown with that of 180. The question doesn't say so, and the next `S`
  in 170 is refused. The ticket asks for this.
- **`S` in the present can write later years.** With one copy in year 140, and another that has saved
  180, it says "Saved up to year 180." In a past year it refuses.
- **`q` doesn't notice that the record is gone,** although README.md now advises moving it. After `s` in
  180, move world-7.json away and press `q`. It leaves at once, and says "is saved up to year 180".
- **"Not saved" can still replace the Markdown.** With year 60 saved, and a limit on file size that only
  the record exceeds, `S` in 170 fails. The Markdown is then that of 170, and the record that of 60.
  The farewell says "is saved up to year 60, in chronicles/world-7.md".
- **Notes added to the Markdown or to a handout are lost** at the next save or `e`. Both files warn of it.
  Ctrl-C drops unsaved years without asking.
- **The mouse wheel scrolls the running chronicle without stopping time,** where the keys stop it. The
  page then stays where it was, and new lines arrive out of sight.
- **A link as world-7.md, or a world-7.json that links out of the folder, is refused** with "access is
  denied". Nothing is harmed, and a linked folder works.

### What I tried
All of it was in the built program on a terminal, except the two searches of many worlds' lines.
- `S` against `s`, in 25 random worlds and years, from various pages. The files and a handout were the
  same byte for byte, the page stayed as it was, and the world reopened there and carried on alike.
- Records that were cut short, empty, doubled, reformatted, renamed inside, or spoiled while in use.
  Links, odd folder names, a folder that was moved or deleted, and two copies of one world.
- About 600 randomly edited records. Each was refused, or else ran for 300 years and wrote its
  handouts. One that crowns a dead ruler loads, as README.md says.
- 58,000 bursts of random keys and clicks, with resizes from 1 by 1 to 200 by 60.
- Year 100000 in two worlds. A save took 0.4 s. So does each `[` or `]`, and 30 at once took 13 s.

## 2027-01-09, at 164718a
A second review, mainly of what the chronicle says. Two more small bugs, both in titles. I saw no lost
data, no panic, and no wrong date or count. The code hasn't changed, so the two bugs above still stand.

### Bugs
1. **A golden age can be named for a realm that has already fallen, and is never renamed.**
   - Input: world 736, in year 46. Then press `N` and `c`.
   - Right answer: a heading that's true of the age. SPEC.md has the chronicler rewrite a heading when
     a golden age proves brief, and Fenford's ended in 42, when Irheim inherited the whole realm.
   - What it did: in 46 it announced "The Golden Age of Fenford" (37–46), on the same screen as "The
     Decline and Fall of Fenford" (23–42). The heading stays for good, as 37–81, though Fenford stood
     for five of those 45 years. More often the realm falls after the naming, as in world 228, where
     Wenmoor stood for 15 years of its golden age (24–68). In worlds 1 to 1000, up to year 1001, the
     realm stood for less than half of the age in 131 of the 4,001 golden ages that have that name.
2. **A realm that took nothing beyond the lands it rose with is charged with "Overreach".**
   - Input: world 401, in year 65. Press ↑ six times and Enter, to open "The Overreach of Hesumber"
     (60–65).
   - Right answer: another title, or none. Rule 8 of NOTES.md has a title's words be true of its
     events, which is why an inheritance is no longer called a Triumph.
   - What it did: the events are just the five provinces with which Hesumber broke away in 60, and
     Kesford inheriting the same five in 65. The realm fought no war. Its king came home from exile,
     married, and died of a fever. In the same 1,000 worlds, 43 of the 7,862 Overreaches are of a realm
     that made no war, gained nothing after the year that it rose, and lost land only by inheritance.

### For the owner to decide
I saw each of these. The counts are for the same 1,000 worlds.
- **"All of them" can open to an event that names another realm.** In world 436, year 65, "Fentor lost
  four different provinces between 43 and 65, all of them to Norumber." opens with "43 Irford took
  Ravia from Fentor". It's true by NOTES.md's way of counting, since Ravia was won back and lost again,
  but it reads as wrong. There are 343 such sentences.
- **A golden age can have more failed harvests than rich ones, and its chapter doesn't say so.** In
  world 273, "The Golden Age of Belune" (57–109) tells of 29 rich harvests, and not of 39 failed ones.
  There are 34 such ages.
- **A "Lull" keeps the next age's first heading after that's struck out.** In world 229, "The Lull
  before the Wars of Selbourne" (21–32) is followed by "The Sundering of 37". That goes for 486 of the
  2,297 Lulls.
- **A realm that falls and rises again in one year is told as if it ended fallen.** In world 244, year
  150, "The Decline and Fall of Hesumber" has it gain two provinces, and then pass to Ircrag. It was
  the other way round, and Hesumber is on the map beside those words. There are ten such episodes.
- **`m` in an opened sentence drops the event's marks,** so the large map can't show where it happened,
  and below 70 columns nothing can. Esc from there, or from `?`, also closes the sentence, though
  README.md says that Esc goes back one step.
- **A record that's edited to give two realms one name loads,** as README.md allows. Their handouts
  are then one file, so `e` for one replaces the other's.

### What I tried
All of it was in the built program on a terminal.
- The saved Markdown of 1,000 worlds of 1,001 years and 600 of 5,001, with a checker of my own. It
  compared the ages' years, the sentences' date ranges, the counts of harvests, battles, works and
  weddings, and most kinds of title with the record. No world had more realms than the map has colors.
- Twenty worlds that were saved by an early version (f35c8be). Each loaded, and carried on with the
  same history as a new run.
- SIGTERM, SIGHUP and SIGKILL during a save near year 98000. The record stayed whole, and no stray file
  was left. Once the Markdown was left a year ahead of it, as the last review found for a failed save.
- Four worlds run to year 100000 and saved in one folder at the same time.
- The fastest pace near year 98000, which held 50 years a second on the chronicle, the ages, the annals
  and the map. Loading took 0.7 s, and the program used 200 MB with a past year and a save.
- Worlds 0 and 4294967295, bad arguments, no terminal, `NO_COLOR`, and provinces renamed in a record.
