// Stars and snowflakes, and each field's bests.
import test_tabs { css, wait }
import ./player { figures, lay, open_with, press, put_save, saved_text, text_of }
import ./rules/samples {
  idled, night_after, recorded, twelfth_morning, twelfth_night, winning_moves, wintering,
}
import ./rules/season { Season }

with test_tabs

test "a night shows the stars that are won, and the goal for the next" {
  set_time_limit(120s)
  tab = open_with(night_after(recorded(:dike, 10), winning_moves(:dike).lines()[10]))
  expect figures(tab)[0] == "1,740 starlings" and tab.name_of(css(".stars")) == "2 of 3 stars"
  expect tab.count(css(".stars .earned")) == 2
    and tab.has_text(css(".closing"), "Third star at 2,400")
}

test "a finished season shows its stars, and its record outlasts the next season" {
  tab = open_with(twelfth_night(:meadow))
  expect text_of(tab, ".whereabouts p") == "Day 12 of 12 | All three stars won"
  expect tab.is_visible("The season is over. Its largest flock was 3,780.")
  expect tab.name_of(css(".stars")) == "3 of 3 stars"

  tab.double_click("Another field")
  tab.click("Long Meadow")
  tab.click("Start again")
  tab.click("Start")
  expect text_of(tab, ".whereabouts p") == "Day 1 of 12 | First star at 1,000"
  tab.click("Choose a field")
  expect text_of(tab, "#about-meadow") == "Your best is 3,780 starlings."
  expect tab.count(css(".stars .earned")) == 3
}

fn ruined_on_last_day() -> Season {
  night_after(twelfth_morning(:meadow), "=29 =31 =33 =55 =57 =59 =61 =85")
}

test "stars and the record go by the largest flock, though the last was smaller" {
  tab = open_with(ruined_on_last_day())
  expect figures(tab)[0] == "120 starlings"
  expect tab.is_visible("That's 1,500 fewer than last night.")
  expect tab.is_visible("The season is over. Its largest flock was 1,620.")
  expect tab.name_of(css(".stars")) == "1 of 3 stars"
  expect text_of(tab, ".goal") == "Second star at 2,000"

  tab.click("Another field")
  expect text_of(tab, "#about-meadow") == "Season finished. Your best is 1,620 starlings."
  expect tab.count(css(".stars .earned")) == 1
}

test "a finished marsh's card gives the field's record, though an earlier season set it" {
  saved = saved_text(ruined_on_last_day()).replace(`["meadow",1620]`, `["meadow",2400]`)
  tab = open_with(none)
  put_save(tab, saved)
  expect text_of(tab, "#about-meadow") == "Season finished. Your best is 2,400 starlings."
  expect tab.count(css(".stars .earned")) == 2
}

test "the total grows with each dusk, and a winter flock leaves the season's record alone" {
  set_time_limit(120s)
  tab = open_with(wintering(:oaks, [:fog]))
  lay(tab, "Reeds", [85, 98])
  expect text_of(tab, ".goal") == "Winter total 0"
  press(tab, ["Watch the dusk", "Watch", "Skip to nightfall"])
  expect figures(tab)[0] == "2,520 starlings" and tab.is_visible("That's 60 more than last night.")
  expect text_of(tab, ".goal") == "Winter total 2,520"
    and tab.is_visible("First snowflake at 5,000")

  press(tab, ["Start again", "Start", "Choose a field"])
  expect text_of(tab, "#about-oaks") == "Your best is 2,460 starlings."
  expect text_of(tab, ".best-winter") == "Best winter 2,520"
}

test "the eighth night shows the whole winter, and so do the journal and the card" {
  set_time_limit(120s)
  season = wintering(:meadow, [:frost, :fog, :flood, :fog, :gale, :flood, :gale, :frost])
  tab = open_with(idled(season, 8))
  tab.click("Another field")
  expect text_of(tab, ".current small")
    == "Winter finished. Your best is 3,780 starlings. | Best winter 19,040"
  expect tab.count(css(".stars .earned")) == 3 and tab.count(css(".snowflakes .earned")) == 2

  tab.click("Long Meadow")
  expect figures(tab) == ["19,040 starlings"]
    and tab.name_of(css(".snowflakes")) == "2 of 3 snowflakes"
  expect tab.texts(css(".flocks li")) == [
    "Frost 1,600", "Fog 3,200", "Flood 2,080", "Fog 3,200",
    "Gale 2,640", "Flood 2,080", "Gale 2,640", "Frost 1,600",
  ]

  expect text_of(tab, ".dock button") == "Watch again | Another field | Another winter"
  tab.click("Watch again")
  expect tab.is_visible("0 of 1,600 have landed")
  tab.click("Journal")
  expect tab.count(css("tbody tr")) == 20
  expect tab.texts(css("tbody tr"))[18] == "Winter 7 Gale 2,640 3,200 2,640 0"
}

test "a whole winter at Six Oaks wins one snowflake by its second night, and three by its eighth" {
  set_time_limit(5m)
  tab = open_with(wintering(:oaks, [:fog, :flood, :gale, :frost, :flood, :frost, :fog, :gale]))
  lay(tab, "Reeds", [54, 69])
  lay(tab, "Pasture", [44, 27])
  press(tab, ["Watch the dusk", "Skip to nightfall", "Next morning"])
  wait(2s)
  lay(tab, "Reeds", [90, 102])
  lay(tab, "Water", [85])
  lay(tab, "Pasture", [105])
  press(tab, ["Watch the dusk", "Skip to nightfall"])
  expect tab.name_of(css(".snowflakes")) == "1 of 3 snowflakes"
    and tab.count(css(".snowflakes .earned")) == 1
  expect tab.is_visible("Second snowflake at 10,000")

  for _ in 3..=8 {
    press(tab, ["Next morning", "Watch the dusk", "Watch", "Skip to nightfall"])
  }

  expect text_of(tab, ".flocks strong")
    == "2,460 | 2,640 | 1,260 | 1,200 | 2,640 | 1,200 | 2,460 | 1,260"
  expect figures(tab) == ["15,120 starlings"] and tab.is_visible("All three snowflakes won")
  expect tab.name_of(css(".snowflakes")) == "3 of 3 snowflakes"
    and tab.count(css(".snowflakes .earned")) == 3
  tab.click("Another winter")
  expect tab.is_visible(
    "Six Oaks will go back to its twelfth night. Your best winter total is kept."
  )
}
