import test_tabs { wait }
import ./player { figures, lay, open_meadow }

with test_tabs

test "a reload keeps the day's tiles, and an evening that it interrupts still counts" {
  tab = open_meadow()
  lay(tab, "Reeds", [46, 60, 72])
  tab.reload()
  expect figures(tab) == ["120 starlings", "160", "120"] and tab.is_visible("2 tiles until dusk")

  lay(tab, "Water", [32, 33])
  tab.click("Watch the dusk")
  tab.reload()
  expect figures(tab) == ["160 starlings", "160", "180"] and tab.is_visible("5 tiles until dusk")
}

test "two tabs share the day's tiles, and neither can undo the other's" {
  (first, second) = (open_meadow(), open_meadow())
  lay(first, "Reeds", [46])
  lay(second, "Reeds", [60, 72])
  wait(1s)
  expect figures(first) == ["120 starlings", "160", "120"]
  expect first.is_visible("2 tiles until dusk") and first.is_disabled("Undo")
}

test "a save that breaks the rules is set aside" {
  tab = open_meadow()
  lay(tab, "Reeds", [46])
  saved = tab.stored(:local, "progress") else panic("nothing was saved")
  expect saved.contains(`"laid_today":1`)
  tab.store(:local, "progress", saved.replace(`"laid_today":1`, `"laid_today":-50`))
  tab.reload()
  tab.click("Long Meadow")
  expect tab.is_visible("5 tiles until dusk")
}

test "the game goes on when the browser has no room to save it" {
  tab = open_meadow()
  tab.set_storage_full(true)
  lay(tab, "Reeds", [46, 60, 72])
  expect figures(tab) == ["120 starlings", "160", "120"]
}
