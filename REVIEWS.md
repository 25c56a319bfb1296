# Reviews

## 2027-01-09, at 046ffd4
Two small bugs. Neither loses data, and I saw no panic and no fault in `S`.

### Bugs
1. **A "Lull" heading can name a realm that's in none of its events.**
   - Input: world 149, in year 40. Press `c`, Home, ↓, Enter and Enter, to open "The Lull before the
     Wars of Grimcombe" (11–21).
   - Right answer: its events bear out its words, so they show Grimcombe at war. SPEC.md has every
     claim rest on recorded events, and rule 8 of NOTES.md has a title's words be true of the events
     that it opens to.
   - What it did: it showed just "11 Wynne was born heir to Hestor" and "22 Thorncrag defeated Irmarch
     at Drayhaven". The heading is true of the annals, but nothing that it opens to mentions Grimcombe.
     In worlds 1 to 300, up to year 1000, that goes for 41 of the 702 Lulls, and for no other line.
2. **At 80 by 24, a very long sentence leaves no room to read its events.**
   - Input: world 46001, in year 1383, at 80 by 24. Press Home, ↓, ↓ and Enter, to open "Eleven crowns
     were seized by usurpers, in Lynlow in 1067, …".
   - Right answer: its 33 events can be read. SPEC.md says that any sentence can be opened to show its
     events, and README.md that the program fits 80 by 24.
   - What it did: the sentence filled the pane, and the events got one row. Each shows only its first
     half, as "1067 Queen Maud IV seized the crown of", without the realm, and ↓ goes on to the next
     event. At 80 by 30 they can be read. It's rare: this sentence has 715 characters, and the next
     longest in 70,000 worlds of 1,500 years has 570.

### For the owner to decide
I saw each of these. All but the last two are in README.md or NOTES.md.
- **`S` is refused once a later year is saved,** which is the open question in NOTES.md. That includes
  changing your mind: after `S` in 170, `[` and `S` give "it already has later years, up to 170". In a
  reopened world it rules out every year before the save. Moving the record away works.
- **`q` and then `y` undo an `S`.** After `S` in 170 of 180, `q` asks "Save the history before leaving?",
  and `y` replaces the players' Markdown with that of 180. The question doesn't say so, and the next `S`
  in 170 is refused. The ticket asks for this.
- **`S` in the present can write later years.** With one copy in year 140, and another that has saved
  180, it says "Saved up to year 180." In a past year it refuses.
- **`q` doesn't notice that the record is gone,** although README.md now advises moving it. After `s` in
  180, move world-7.json away and press `q`. It leaves at once, and says "is saved up to year 180".
- **"Not saved" can still replace the Markdown.** With year 60 saved, and a limit on file size that only
  the record exceeds, `S` in 170 fails. The Markdown is then that of 170, and the record that of 60.
  The farewell says "is saved up to year 60, in chronicles/world-7.md".
- **Notes added to the Markdown or to a handout are lost** at the next save or `e`. Both files warn of it.
  Ctrl-C drops unsaved years without asking.
- **The mouse wheel scrolls the running chronicle without stopping time,** where the keys stop it. The
  page then stays where it was, and new lines arrive out of sight.
- **A link as world-7.md, or a world-7.json that links out of the folder, is refused** with "access is
  denied". Nothing is harmed, and a linked folder works.

### What I tried
All of it was in the built program on a terminal, except the two searches of many worlds' lines.
- `S` against `s`, in 25 random worlds and years, from various pages. The files and a handout were the
  same byte for byte, the page stayed as it was, and the world reopened there and carried on alike.
- Records that were cut short, empty, doubled, reformatted, renamed inside, or spoiled while in use.
  Links, odd folder names, a folder that was moved or deleted, and two copies of one world.
- About 600 randomly edited records. Each was refused, or else ran for 300 years and wrote its
  handouts. One that crowns a dead ruler loads, as README.md says.
- 58,000 bursts of random keys and clicks, with resizes from 1 by 1 to 200 by 60.
- Year 100000 in two worlds. A save took 0.4 s. So does each `[` or `]`, and 30 at once took 13 s.
