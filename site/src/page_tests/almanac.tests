// The almanac, and the whole years that go into it.
import test_tabs { css, open_tab, wait }
import ./viewer { dab, open_undrawn }

with test_tabs

test "the almanac opens by its button or A, and closes as the guide does" {
  tab = open_tab("/")
  tab.click("Almanac")
  expect tab.is_visible("The first year isn't over yet.")
  tab.press("escape")
  expect tab.count(css("dialog")) == 0 and tab.is_focused(css("button[aria-label=Almanac]"))

  tab.press("a")
  expect tab.texts(css("dialog h2")) == ["Almanac"]
  tab.click("Back to the valley")
  expect tab.count(css("dialog")) == 0
}

test "a year with one dab and a year with none are told of, and go into the almanac" {
  set_time_limit(80m)
  tab = open_undrawn()
  dab(tab, 23.5, 9.5)
  tab.click("Hurry the days")
  wait(47s)
  expect tab.has_text(css(".toasts"), "Your painting made little difference this spring.")
  expect tab.texts(css(".left-alone"))
    == ["left alone 92% (same)", "left alone 73% (+3)", "left alone 51% (same)"]

  wait(30s)
  expect tab.has_text(css(".date"), "Year 2") and tab.count(css(".left-alone")) == 0
  tab.press("a")
  first_year = tab.texts(css(".almanac tbody tr"))
  expect tab.texts(css(".almanac th"))
    == ["Herd", "Score", "Began", "Born", "Starved", "Old age", "Left", "Fat"]
  expect first_year == [
    "Madder, painted 92% 7 2 0 0 9 24 kg",
    "Madder, left alone 92% 7 2 0 0 9 23 kg",
    "Indigo, painted 76% 7 2 0 0 9 17 kg",
    "Indigo, left alone 73% 7 2 0 0 9 16 kg",
    "Saffron, painted 51% 7 0 0 0 7 11 kg",
    "Saffron, left alone 51% 7 0 0 0 7 11 kg",
  ]

  expect not tab.is_visible("Not painted") and not tab.is_visible("The first year isn't over yet.")

  wait(90s)
  expect tab.texts(css(".almanac header"))
    == ["Year 2 · a patchy spring Not painted", "Year 1 · a steady spring"]
  rows = tab.texts(css(".almanac tbody tr"))
  expect rows[..3].map(row => Text(row.cut(' ').0)) == ["Madder", "Indigo", "Saffron"]
  expect rows[3..] == first_year

  tab.resize(320, 640)
  box = tab.bounding_box(css(".almanac"))
  expect tab.bounding_boxes(css(".almanac :is(th, td)"))
    .all(cell => box.x <= cell.x and cell.x + cell.width <= box.x + box.width <= 320.0)
}

test "a year that's only wiped has no comparison or August line, and isn't painted in the almanac" {
  set_time_limit(20m)
  tab = open_undrawn()
  tab.click("Wipe")
  tab.click("Hurry the days")
  for column in [8.5, 19.5, 26.5] { dab(tab, F32(column), 6.5) }
  tab.point_at(css(".painting"), 600.0, 260.0)
  tab.pointer_down()
  wait(47s)
  expect tab.has_text(css(".date"), "August") and not tab.has_text(css("body"), "Your painting")
  expect tab.texts(css(".herd > b")) == ["92% fresh", "73% fresh", "51% fresh"]
  expect tab.count(css(".left-alone")) == 0

  wait(30s)
  tab.pointer_up()
  tab.press("a")
  expect tab.texts(css(".almanac header")) == ["Year 1 · a steady spring Not painted"]
}
