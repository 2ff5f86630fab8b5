// A winter's total, its end, and its field's card.
import json
import test_tabs { css, wait }
import ./player {
  figures, lay, open_with, open_with_text, press, press_keys, save_of, saved_text, text_of,
}
import ./rules/samples { idled, night_after, recorded, twelfth_night, winning_moves, wintering }
import ./words

with test_tabs

test "the total grows with each dusk, and a winter flock leaves the season's record alone" {
  set_time_limit(120s)
  tab = open_with(wintering(:oaks, [:fog]))
  lay(tab, "Reeds", [85, 98])
  expect text_of(tab, ".goal") == "Winter total 0"
  press(tab, ["Watch the dusk", "Watch", "Skip to nightfall"])
  expect figures(tab)[0] == "2,520 starlings" and tab.is_visible("That's 60 more than last night.")
  expect text_of(tab, ".goal") == "Winter total 2,520"
    and tab.is_visible("First snowflake at 5,000")

  press(tab, ["Start again", "Start", "Choose a field"])
  expect text_of(tab, "#about-oaks") == "Your best is 2,460 starlings."
  expect text_of(tab, ".best-winter") == "Best winter 2,520"
}

test "the eighth night shows the whole winter, and so do the journal and the card" {
  set_time_limit(120s)
  season = wintering(:meadow, [:frost, :fog, :flood, :fog, :gale, :flood, :gale, :frost])
  tab = open_with(idled(season, 8))
  tab.click("Another field")
  expect text_of(tab, ".current small")
    == "Winter finished. Your best is 3,780 starlings. | Best winter 19,040"
  expect tab.count(css(".earned")) == 3 and tab.count(css(".won")) == 2

  tab.click("Long Meadow")
  expect figures(tab) == ["19,040 starlings"]
    and tab.name_of(css(".snowflakes")) == "2 of 3 snowflakes"
  expect tab.texts(css(".flocks li")) == [
    "Frost 1,600", "Fog 3,200", "Flood 2,080", "Fog 3,200",
    "Gale 2,640", "Flood 2,080", "Gale 2,640", "Frost 1,600",
  ]

  expect text_of(tab, ".dock button") == "Watch again | Another field | Another winter"
  tab.click("Watch again")
  expect tab.is_visible("0 of 1,600 have landed")
  tab.click("Journal")
  expect tab.count(css("tbody tr")) == 20
  expect tab.texts(css("tbody tr"))[18] == "Winter 7 Gale 2,640 3,200 2,640 0"
}

test "another winter asks first, begins from the twelfth night, and keeps the best total" {
  set_time_limit(120s)
  var season = wintering(:meadow, [])
  season.lay(:reeds, 48)
  season = idled(season, 8)
  tab = open_with(season)
  press(tab, ["Another winter", "Cancel"])
  expect save_of(tab) == saved_text(season)

  press(tab, ["Another winter", "Start"])
  expect text_of(tab, ".whereabouts p") == "Day 1 of 8 | Winter total 0"
  expect tab.is_visible("5 tiles until dusk") and tab.is_focused("The marsh")
  old_order = json.encode(season.current.order)
  expect save_of(tab) is some(save) and not save.contains(old_order)
  wait(2s)
  lay(tab, "Water", [48])
  expect tab.is_visible("That's there already.")

  tab.click("Choose a field")
  expect text_of(tab, ".best-winter") == "Best winter {season.current.total().with_commas()}"
}

test "a card names the winter's day, and opens just what a reload does" {
  set_time_limit(120s)
  var season = idled(wintering(:dike, []), 3)
  for card in ["Go back to the evening of winter day 3.", "Carry on from winter day 4."] {
    tab = open_with(season)
    opened = tab.screen()
    tab.click("Choose a field")
    expect text_of(tab, "#about-dike") == card and tab.count(css(".outlook")) == 0
    tab.click("Miller's Dike")
    expect tab.screen() == opened and save_of(tab) == saved_text(season)
    tab.close()
    _ = season.begin_day()
  }
}

test "a save from before there were winters has one, which can be played from the keyboard" {
  set_time_limit(5m)
  season = twelfth_night(:dike)
  older_save = `{"season":{"site":"dike","marsh":`
    + json.encode(season.current.marsh)
    + `,"laid_today":0,"evenings":`
    + json.encode(season.current.evenings)
    + `,"awaits_morning":false},"records":[["dike",2900]]}`
  tab = open_with_text(older_save)
  expect not tab.is_visible(words.damaged_save)
  for _ in 0..8 { press_keys(tab, ["enter", "d", "tab", "enter", "enter"]) }

  expect tab.is_visible("The winter is over. Its eight flocks came to 14,400.")
  expect tab.count(css(".won")) == 2 and tab.is_visible("Third snowflake at 19,500")
}

test "a night shows the stars that are won, and the goal for the next" {
  set_time_limit(120s)
  tab = open_with(night_after(recorded(:dike, 10), winning_moves(:dike).lines()[10]))
  expect figures(tab)[0] == "1,740 starlings" and tab.name_of(css(".stars")) == "2 of 3 stars"
  expect tab.count(css(".earned")) == 2 and tab.has_text(css(".closing"), "Third star at 2,400")
}

test "a whole winter at Six Oaks wins one snowflake by its second night, and three by its eighth" {
  set_time_limit(5m)
  tab = open_with(wintering(:oaks, [:fog, :flood, :gale, :frost, :flood, :frost, :fog, :gale]))
  lay(tab, "Reeds", [54, 69])
  lay(tab, "Pasture", [44, 27])
  press(tab, ["Watch the dusk", "Skip to nightfall", "Next morning"])
  wait(2s)
  lay(tab, "Reeds", [90, 102])
  lay(tab, "Water", [85])
  lay(tab, "Pasture", [105])
  press(tab, ["Watch the dusk", "Skip to nightfall"])
  expect tab.name_of(css(".snowflakes")) == "1 of 3 snowflakes" and tab.count(css(".won")) == 1
  expect tab.is_visible("Second snowflake at 10,000")

  for _ in 3..=8 {
    press(tab, ["Next morning", "Watch the dusk", "Watch", "Skip to nightfall"])
  }

  expect text_of(tab, ".flocks strong")
    == "2,460 | 2,640 | 1,260 | 1,200 | 2,640 | 1,200 | 2,460 | 1,260"
  expect figures(tab) == ["15,120 starlings"] and tab.is_visible("All three snowflakes won")
  expect tab.name_of(css(".snowflakes")) == "3 of 3 snowflakes" and tab.count(css(".won")) == 3
  tab.click("Another winter")
  expect tab.is_visible(
    "Six Oaks will go back to its twelfth night. Your best winter total is kept."
  )
}
