import json
import test_tabs { BrowserTab, css, wait }
import ./player {
  figures, lay, open_meadow, open_with, open_with_text, press, press_keys, put_save, save_of,
  saved_text, text_of,
}
import ./rules/samples { idled, played, recorded, spoiled_season, twelfth_night, wintering }
import ./rules/sites { Site }
import ./words

with test_tabs

test "a reload keeps the day's tiles, and an evening that it interrupts still counts" {
  tab = open_meadow()
  lay(tab, "Reeds", [46, 60, 72])
  tab.reload()
  expect figures(tab) == ["120 starlings", "160", "120"] and tab.is_visible("2 tiles until dusk")

  lay(tab, "Water", [32, 33])
  tab.click("Watch the dusk")
  tab.reload()
  tab.click("Next morning")
  expect figures(tab) == ["160 starlings", "160", "180"] and tab.is_visible("5 tiles until dusk")
}

test "two tabs share the day's tiles, and neither can undo the other's" {
  set_time_limit(120s)
  (first, second) = (open_meadow(), open_meadow())
  lay(first, "Reeds", [46])
  lay(second, "Reeds", [60, 72])
  wait(1s)
  expect figures(first) == ["120 starlings", "160", "120"]
  expect first.is_visible("2 tiles until dusk") and first.is_disabled("Undo")
}

test "a save that breaks the rules is set aside" {
  tab = open_meadow()
  lay(tab, "Reeds", [46])
  saved = save_of(tab) else panic("nothing was saved")
  expect saved.contains(`"laid_today":1`)
  put_save(tab, saved.replace(`"laid_today":1`, `"laid_today":-50`))
  tab.reload()
  tab.click("Long Meadow")
  expect tab.is_visible("5 tiles until dusk")
}

test "a save from before nights were kept opens on the morning, with nothing set aside" {
  marsh = json.encode(played(:meadow, ["=87 =73 =72 =60 =61"]).current.marsh)
  older_save = `{"season":{"site":"meadow","marsh":`
    + marsh
    + `,"laid_today":0,"evenings":[{"food":160,"perches":60,"volunteers":0}]},`
    + `"records":[["meadow",1200],["dike",500]]}`
  tab = open_with_text(older_save)
  expect tab.is_visible("Day 2 of 12") and tab.is_visible("5 tiles until dusk")
  expect not tab.is_visible(words.damaged_save)

  tab.click("Choose a field")
  expect text_of(tab, "#about-dike") == "Your best is 500 starlings."
  expect tab.count(css(".current .stars .earned")) == 1
}

test "a damaged season doesn't take the records with it, and the player is told" {
  tab = open_with(spoiled_season())
  expect not tab.is_visible(words.damaged_save)
  damaged = saved_text(spoiled_season()).replace(`"laid_today":0`, `"laid_today":9`)
  put_save(tab, damaged)
  tab.reload()
  expect text_of(tab, "#about-meadow") == "Your best is 240 starlings."
  expect tab.is_visible(words.damaged_save)

  tab.click("Six Oaks")
  tab.reload()
  tab.click("Choose a field")
  expect text_of(tab, "#about-meadow") == "Your best is 240 starlings."
  expect not tab.is_visible(words.damaged_save)
  expect tab.stored_keys(:local).any(key => tab.stored(:local, key) == damaged)
}

test "whichever part of a save is damaged, and however, all its other parts are kept" {
  set_time_limit(5m)
  tab = open_with(none)
  season = json.encode(spoiled_season())
  whole = `{"records":[["meadow",900],["dike",500],["oaks",60]],"season":` + season + `}`
  cards = ["Carry on from day 4.", "Your best is 500 starlings.", "Your best is 60 starlings."]
  for (part, card, without_it) in [
    (season[..], 0, "Your best is 900 starlings."),
    (`["meadow",900]`, 0, cards[0]),
    (`["dike",500]`, 1, Site.dike.summary),
    (`["oaks",60]`, 2, Site.oaks.summary),
  ] {
    expected = cards.join(" | ").replace(cards[card], without_it)
    for damage in ["null", "-1", `{}`, `["fen",5]`, `["dike",-1]`, season.replace("oak", "elm")] {
      put_save(tab, whole.replace(part, damage))
      tab.reload()
      if part != season { tab.click("Choose a field") }
      expect text_of(tab, ".site small") == expected
    }
  }
}

fn reopened_on_cards(save: Str) -> BrowserTab {
  tab = open_with_text(save)
  expect tab.is_visible(words.damaged_save)
  tab.click("Choose a field")
  tab
}

fn start_at_six_oaks_and_come_back(tab: BrowserTab) {
  press(tab, ["Six Oaks", "Start"])
  tab.reload()
  tab.click("Choose a field")
}

test "a damaged record is made good from the season that's kept, and a sound one isn't lowered" {
  set_time_limit(120s)
  (records, best) = each((`["meadow","x"]`, "3,780"), (`["meadow",4000],["oaks","x"]`, "4,000"))
  tab = reopened_on_cards(saved_text(twelfth_night(:meadow)).replace(`["meadow",3780]`, records))
  expect text_of(tab, "#about-meadow") == "Season finished. Your best is {best} starlings."
  expect tab.count(css(".site .stars .earned")) == 3

  start_at_six_oaks_and_come_back(tab)
  expect text_of(tab, "#about-meadow") == "Your best is {best} starlings."
  expect tab.count(css(".site .stars .earned")) == 3
}

test "a damaged best winter is made good from the winter that's kept" {
  set_time_limit(120s)
  third_night = idled(wintering(:meadow, [:fog, :flood, :gale]), 3)
  tab = reopened_on_cards(saved_text(third_night).replace(`["meadow",7920]`, `["meadow","x"]`))
  expect text_of(tab, "#winter-meadow") == "Best winter 7,920"
    and tab.count(css(".snowflakes .earned")) == 0

  start_at_six_oaks_and_come_back(tab)
  expect text_of(tab, "#winter-meadow") == "Best winter 7,920"
    and tab.count(css(".snowflakes .earned")) == 0
  expect text_of(tab, "#about-meadow") == "Your best is 3,780 starlings."
}

test "a best winter that was made good outlasts another winter" {
  set_time_limit(120s)
  tab = reopened_on_cards(saved_text(idled(wintering(:meadow, []), 8)).replace("19040", `"x"`))
  press(tab, ["Long Meadow", "Another winter", "Start"])
  tab.reload()
  tab.click("Choose a field")
  expect text_of(tab, "#winter-meadow") == "Best winter 19,040"
}

test "an open tab keeps its season if the save is damaged under it" {
  tab = open_with(spoiled_season())
  put_save(tab, saved_text(spoiled_season()).replace("oak", "elm"))
  lay(tab, "Water", [80])
  tab.reload()
  expect tab.is_visible("Day 4 of 12") and tab.is_visible("4 tiles until dusk")
}

test "the game goes on when the browser has no room to save it" {
  tab = open_meadow()
  tab.set_storage_full(true)
  lay(tab, "Reeds", [46, 60, 72])
  expect figures(tab) == ["120 starlings", "160", "120"]
}

test "moves that couldn't be saved are kept once there's room again" {
  tab = open_meadow()
  tab.set_storage_full(true)
  lay(tab, "Reeds", [46, 60])
  tab.set_storage_full(false)
  lay(tab, "Reeds", [72])
  tab.reload()
  expect figures(tab) == ["120 starlings", "160", "120"] and tab.is_visible("2 tiles until dusk")
}

test "a dusk that's called in one tab can't be called again, or undone, in another" {
  set_time_limit(120s)
  (first, second) = (open_meadow(), open_meadow())
  lay(first, "Reeds", [46, 60, 72, 32, 33])
  second.click("Watch the dusk")
  press_keys(first, ["d", "ctrl+z"])
  expect first.is_visible("Day 1 of 12")
    and first.is_visible("That was the season's first evening.")

  // The display was of an evening that has now ended.
  expect second.is_visible("Skip to nightfall")
  first.click("Next morning")
  for tab in [first, second] {
    expect tab.is_visible("Day 2 of 12") and tab.is_visible("5 tiles until dusk")
  }

  lay(first, "Path", [46])
  expect not second.is_visible("Skip to nightfall") and second.is_visible("4 tiles until dusk")
}

fn sleep_through_three_days(tab: BrowserTab) {
  put_save(tab, saved_text(spoiled_season()), is_heard: false)
}

type StaleMove = lay | undo | dusk | morning

test "a tab that slept through another's days catches up, and doesn't save over them" {
  set_time_limit(120s)
  move = each(StaleMove.lay, StaleMove.undo, StaleMove.dusk, StaleMove.morning)
  tab = open_meadow()
  lay(tab, "Water", [0, 1, 2, 3])
  if move is :dusk | :morning { lay(tab, "Water", [4]) }
  if move == :morning { press(tab, ["Watch the dusk", "Skip to nightfall"]) }

  sleep_through_three_days(tab)
  match move {
    :lay => lay(tab, "Water", [80])
    :undo => tab.click("Undo")
    :dusk => tab.click("Watch the dusk")
    :morning => tab.click("Next morning")
  }

  expect save_of(tab) == saved_text(spoiled_season())
  expect tab.is_visible("The game has moved on in another tab, and this one has caught up.")
  expect tab.is_visible("Day 4 of 12") and tab.is_visible("5 tiles until dusk")
  expect tab.is_disabled("Undo")

  lay(tab, "Water", [80])
  expect tab.is_visible("4 tiles until dusk")
}

test "a tab that slept on the first screen can't give up another's season without asking" {
  tab = open_with(none)
  sleep_through_three_days(tab)
  tab.click("Six Oaks")
  expect text_of(tab, "#about-meadow") == "Carry on from day 4."

  tab.click("Six Oaks")
  tab.click("Start")
  expect text_of(tab, "h1") == "Six Oaks"
}

test "agreeing to lose one marsh doesn't lose another that was saved while the question was open" {
  tab = open_meadow()
  lay(tab, "Reeds", [46])
  tab.click("Start again")
  nine_days = saved_text(recorded(:oaks, 9))
  put_save(tab, nine_days, is_heard: each(true, false))
  expect tab.is_visible("Your marsh at Long Meadow will be lost. Your best flocks are kept.")
  tab.click("Start")

  expect text_of(tab, "h1") == "Six Oaks" and save_of(tab) == nine_days
  expect tab.is_visible("The game has moved on in another tab, and this one has caught up.")
}

test "a damaged winter is set aside with the usual notice, and leaves the twelfth night" {
  set_time_limit(120s)
  tab = open_with_text(saved_text(idled(wintering(:meadow, []), 3)).replace("gale", "hail"))
  expect tab.is_visible(words.damaged_save) and tab.is_visible("Day 12 of 12")
  expect figures(tab)[0] == "3,780 starlings"

  tab.click("Stay for the winter")
  tab.reload()
  expect tab.is_visible("Day 1 of 8") and not tab.is_visible(words.damaged_save)
}

test "a save from before there were winters has one, which can be played from the keyboard" {
  set_time_limit(5m)
  season = twelfth_night(:dike)
  older_save = `{"season":{"site":"dike","marsh":`
    + json.encode(season.current.marsh)
    + `,"laid_today":0,"evenings":`
    + json.encode(season.current.evenings)
    + `,"awaits_morning":false},"records":[["dike",2900]]}`
  tab = open_with_text(older_save)
  expect not tab.is_visible(words.damaged_save)
  for _ in 0..8 { press_keys(tab, ["enter", "d", "tab", "enter", "enter"]) }

  expect tab.is_visible("The winter is over. Its eight flocks came to 14,400.")
  expect tab.count(css(".snowflakes .earned")) == 2 and tab.is_visible("Third snowflake at 19,500")
}
