import test_tabs { BoundingBox, BrowserTab, css, wait }
import ./player { camera_of, each_window, open_with, saved_text }
import ./rules/samples { played, winning_moves }

with test_tabs

// This day has the most tiles, the longest figures and the longest journal.
fn open_last_day(width: Int, height: Int) -> BrowserTab {
  tab = open_with(played(:meadow, winning_moves(:meadow).lines()[..11]))
  tab.resize(width, height)
  tab
}

fn fits(box: BoundingBox, width: Int, height: Int) -> Bool {
  0.0 <= box.x <= F64(width) - box.width and 0.0 <= box.y <= F64(height) - box.height
}

test "the button for the dusk is in sight on a small phone, upright or on its side" {
  (width, height) = each((320, 568), (667, 375))
  expect fits(open_last_day(width, height).bounding_box("Watch the dusk"), width, height)
}

test "a long journal opens at its top" {
  tab = open_last_day(320, 568)
  tab.click("Journal")
  expect fits(tab.bounding_box(css("dialog h2")), 320, 568)
}

fn cut_off(tab: BrowserTab, width: Int, height: Int) -> List<BoundingBox> {
  wait(1s)
  boxes = tab.bounding_boxes(css("button, canvas, h1, .hint"))
  expect boxes.size >= 5
  boxes.filter(box => not fits(box, width, height))
}

test "every screen fits every common window, and the forecast stays in the sky" {
  set_time_limit(120s)
  (width, height) = each_window()
  tab = open_last_day(width, height)
  expect cut_off(tab, width, height) == []
  forecast = tab.bounding_box(css(".bulletin"))
  expect forecast.y + forecast.height < camera_of(tab).horizon()

  tab.store(:local, "progress", saved_text(played(:meadow, winning_moves(:meadow).lines())))
  for button in ["Watch again", "Skip to nightfall", "Another field"] {
    tab.click(button)
    expect cut_off(tab, width, height) == []
  }
}
