import test_tabs { BoundingBox, BrowserTab, css, wait }
import ./player {
  Device, camera_of, canvas, each_window, open_still, open_with, point_at_tile, press, put_save,
  saved_text,
}
import ./rules/samples { idled, night_after, recorded, twelfth_morning, twelfth_night, wintering }
import ./rules/season { Season }
import ./scene/moon { moon_middle, moon_radius }

with test_tabs

// This day has the most tiles, the longest figures and the longest journal.
fn open_last_day(width: Int, height: Int) -> BrowserTab {
  tab = open_with(twelfth_morning(:meadow))
  tab.resize(width, height)
  tab
}

fn each_device() -> Device { each(Device.mouse, Device.touch_screen) }

fn fits(box: BoundingBox, width: Int, height: Int) -> Bool {
  0.0 <= box.x <= F64(width) - box.width and 0.0 <= box.y <= F64(height) - box.height
}

test "the button for the dusk is in sight on a small phone, upright or on its side" {
  (width, height) = each((320, 568), (667, 375))
  expect fits(open_last_day(width, height).bounding_box("Watch the dusk"), width, height)
}

test "a long journal opens at its top" {
  tab = open_last_day(320, 568)
  tab.click("Journal")
  expect fits(tab.bounding_box(css("dialog h2")), 320, 568)
}

fn cut_off(tab: BrowserTab, width: Int, height: Int) -> List<BoundingBox> {
  wait(1s)
  boxes = tab.bounding_boxes(css("button, canvas, h1, .hint"))
  expect boxes.size >= 5
  boxes.filter(box => not fits(box, width, height))
}

test "every screen fits every common window, and the forecast stays in the sky" {
  set_time_limit(120s)
  (width, height) = each_window()
  tab = open_last_day(width, height)
  expect cut_off(tab, width, height) == []
  forecast = tab.bounding_box(css(".bulletin"))
  expect forecast.y + forecast.height < camera_of(tab).horizon()

  put_save(tab, saved_text(twelfth_night(:meadow)))
  for button in ["Watch again", "Skip to nightfall", "Another field"] {
    tab.click(button)
    expect cut_off(tab, width, height) == []
  }
}

// The words over the canvas end above the horizon, and all the others are below the canvas.
fn expect_clear_of_the_field(tab: BrowserTab, width: Int, height: Int, gaze: F64) {
  expect cut_off(tab, width, height) == []
  expect_clear_corner(tab)
  in_sky = tab.bounding_boxes(css(".whereabouts, .tools, .bulletin > *"))
  expect in_sky.all(box => box.y + box.height < camera_of(tab).looking_up(gaze).horizon())
  below = tab.bounding_boxes(css(".outlook li, .effect, .hint, .dock button"))
  expect below.all(box => box.y >= tab.bounding_box(canvas()).height)

  boxes = in_sky + below
  for index, box in boxes {
    expect fits(box, width, height) and boxes[..index].filter(other => other.overlaps(box)) == []
  }
}

test "a season's nights fit every common window, with no word or star over the field or the moon" {
  set_time_limit(5m)
  (width, height) = each_window()
  tab = open_still(twelfth_night(:meadow), width, height, device: each_device())
  expect_clear_of_the_field(tab, width, height, 1.0)
  expect_clear_moon(tab)

  for season in [
    night_after(Season(:meadow), "r46 r60 r72 r32 r33"),
    night_after(Season(:dike), "=0 =1 =3 =4 =5"),
    night_after(recorded(:meadow, 10), "=58 =0 =1 =12 =25 =104 =105 =116"),
  ] {
    put_save(tab, saved_text(season))
    expect_clear_of_the_field(tab, width, height, 1.0)
    expect_clear_moon(tab)
  }

  tab.click("Next morning")
  expect_clear_of_the_field(tab, width, height, 0.0)
}

test "if a dusk is skipped at once, the field is down before the night's words have appeared" {
  set_time_limit(120s)
  var season = Season(:meadow)
  for tile in 0..5 { season.lay(:path, tile) }
  tab = open_with(season)
  tab.resize(568, 320)
  wait(1s)
  low_sky = camera_of(tab).looking_up(0.5).horizon()
  by_day = tab.color_at(canvas(), 5.0, low_sky)
  press(tab, ["Watch the dusk", "Skip to nightfall"])
  wait(500ms)
  by_night = tab.color_at(canvas(), 5.0, low_sky)

  // Grass is green, and the night sky isn't.
  expect by_day.g > by_day.b and by_night.g < by_night.b
}

test "a winter's day, nights, journal and cards fit every common window, over no tile" {
  set_time_limit(5m)
  (width, height) = each_window()
  season = wintering(:meadow, [:frost, :flood, :frost, :flood])
  tab = open_still(season, width, height, device: each_device())
  tab.click("Pasture")

  // The ringed starling's tile has the longest hint.
  for tile in [45, 58] {
    point_at_tile(tab, tile)
    expect_clear_of_the_field(tab, width, height, 0.0)
  }

  for evenings in [2, 8] {
    put_save(tab, saved_text(idled(season, evenings)))
    expect_clear_of_the_field(tab, width, height, 1.0)
  }

  // Her longest line comes on the fullest night.
  put_save(tab, saved_text(night_after(idled(season, 7), "=58")))
  expect tab.is_visible("The ringed starling has moved to a new roost.")
  expect_clear_of_the_field(tab, width, height, 1.0)

  tab.click("Journal")
  expect_whole_journal(tab)
  press(tab, ["Back to the marsh", "Another field"])
  expect cut_off(tab, width, height) == [] and not tab.overflows_horizontally(css(".site"))
}

// All the words in the sky, and the stars or snowflakes.
fn words_over(tab: BrowserTab, box: BoundingBox) -> List<BoundingBox> {
  tab.bounding_boxes(css(".whereabouts > *, .bulletin > :not(.closing), .closing > *"))
    .filter(words => words.overlaps(box))
}

fn expect_clear_corner(tab: BrowserTab) {
  expect words_over(tab, tab.bounding_box(css(".tools"))) == []
  expect not tab.overflows_horizontally(css(".whereabouts"))
}

fn expect_clear_moon(tab: BrowserTab) {
  camera = camera_of(tab).looking_up(1.0)
  (middle, radius) = (moon_middle(camera), moon_radius(camera))
  lit = middle.along(0.08, radius * 0.78)
  expect tab.color_at(canvas(), lit.x, lit.y).r > 240
  moon = BoundingBox {
    x: middle.x - radius,
    y: middle.y - radius,
    width: 2.0 * radius,
    height: 2.0 * radius,
  }

  expect words_over(tab, moon) == [] and not moon.overlaps(tab.bounding_box(css(".tools")))
}

const headings: List<Text> = ["Day", "Starlings", "Food", "Perches", "Volunteers"]

fn expect_whole_journal(tab: BrowserTab) {
  expect tab.texts(css("th span")) == headings
  expect not tab.overflows_horizontally(css("dialog, .data-table"))
  expect tab.bounding_box(css("table")).width <= tab.bounding_box(css("dialog h2")).width
}

test "in every common window, the journal shows all five columns, however it's sorted" {
  set_time_limit(5m)
  (width, height) = each_window()
  device = each_device()
  tab = open_still(twelfth_night(:meadow), width, height, device: device)
  for season in [twelfth_night(:meadow), idled(wintering(:meadow, [:fog, :flood, :gale]), 3)] {
    put_save(tab, saved_text(season))
    if device == :touch_screen { tab.tap("Journal") } else { tab.click("Journal") }
    expect tab.texts(css("tbody tr"))[11] == "12 3,780 3,840 3,780 3"
    expect_whole_journal(tab)
    for heading in headings {
      tab.click(css("th span", text: heading))
      expect tab.count(css("th[aria-sort]", showing: heading)) == 1
      expect_whole_journal(tab)
    }

    // With Shift, it's sorted by all of them at once.
    tab.key_down("shift")
    for heading in headings[..4] { tab.click(css("th span", text: heading)) }
    tab.key_up("shift")
    expect tab.count(css("th[aria-sort]")) > 1
    expect_whole_journal(tab)
    tab.click("Back to the marsh")
  }
}
