import test_tabs { BoundingBox, BrowserTab, css }
import ./player { open_with }
import ./rules/samples { played, winning_moves }

with test_tabs

// This day has the most tiles, the longest figures and the longest journal.
fn open_last_day(width: Int, height: Int) -> BrowserTab {
  tab = open_with(played(:meadow, winning_moves(:meadow).lines()[..11]))
  tab.resize(width, height)
  tab
}

fn fits(box: BoundingBox, width: Int, height: Int) -> Bool {
  0.0 <= box.x <= F64(width) - box.width and 0.0 <= box.y <= F64(height) - box.height
}

test "the button for the dusk is in sight on a small phone, upright or on its side" {
  (width, height) = each((320, 568), (667, 375))
  expect fits(open_last_day(width, height).bounding_box("Watch the dusk"), width, height)
}

test "a long journal opens at its top" {
  tab = open_last_day(320, 568)
  tab.click("Journal")
  expect fits(tab.bounding_box(css("dialog h2")), 320, 568)
}
