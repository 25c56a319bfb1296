import ./excerpts { has_line }
import ./samples

test "a realm or a province is counted once, however often it comes up" {
  (seed, year, text): (u32, Int, Text) = each(
    (
      34,
      91,
      "In 64, the realm of Ravost passed to Ulmark; in 91, the realm of Ravost passed to Ulmark.",
    ),
    (229, 70, "Two realms broke away: Naria in 37, Naria again in 44 and Halumber in 58."),
    (
      199,
      70,
      "Three crowns were seized by usurpers, in Morost in 27, Yarney in 37, Eldumber in 37 and Eldumber again in 39.",
    ),
    (79, 130, "The Fall of Three Crowns"),
    (
      219,
      400,
      "Between 277 and 388 the sword won 25 different provinces, nine of them for Caelshaw.",
    ),
    (
      135,
      31,
      "Osost gained five different provinces between 2 and 31, four of them from Orbourne.",
    ),
    (42, 86, "Under Brenna I, Thornost lost four different provinces between 57 and 86."),
  )
  expect has_line(samples.run(seed, year), text)
}
