// The card that tells of one elk.
import test_tabs { css, open_tab, wait }
import ../paint/puppets { ElkId }
import ../rules/fixtures { opening_day }
import ./looking { color_on }
import ./viewer { open_valley, opening_poses, point_at_site, point_of }

with test_tabs

test "pointing at an elk shows its card, until the pointer leaves" {
  set_time_limit(20m)
  tab = open_valley()
  site = opening_poses()[ElkId { dye: :saffron, number: 0 }].site
  point_at_site(tab, site.x, site.y, 0.6)
  wait(200ms)
  expect color_on(tab, site.x, site.y, 1.25).b > 170
  expect tab.is_visible("Saffron elder, aged 11") and tab.is_visible("Remembers 0 stopovers")
  body = opening_day().painted.herd(:saffron).elk[0].forager.body
  expect tab.attribute(css("[aria-label=Intake]"), "aria-valuenow") == "{body.intake / 100}"
  expect tab.attribute(css("[aria-label^=Recent]"), "aria-valuenow")
    == "{body.average.to_int(:floor) / 100}"

  tab.hover(css("h1"))
  wait(200ms)
  expect tab.count(css(".elk-card")) == 0
}

test "the sum on an elk's card adds up as it's shown" {
  set_time_limit(20m)
  tab = open_valley()
  site = opening_poses()[ElkId { dye: :madder, number: 6 }].site
  point_at_site(tab, site.x, site.y, 0.6)
  wait(200ms)
  expect tab.is_visible("Madder cow, aged 1")
  expect tab.is_visible("24.0 + 7.7 eaten − 6.0 spent = 25.7 kg of fat")
}

test "an elk that a finger taps keeps its card" {
  set_time_limit(20m)
  tab = open_valley(has_touch_screen: true)
  site = opening_poses()[ElkId { dye: :indigo, number: 0 }].site
  (x, y) = point_of(tab, site.x, site.y, 0.6)
  tab.finger_down(css(".painting"), x, y)
  tab.finger_up()
  wait(200ms)
  expect tab.is_visible("Indigo elder, aged 11")
}

test "the keys alone can read the card of each elk in the chosen herd" {
  tab = open_tab("/")
  tab.press_in(css(".herd.dye-indigo"), "enter")
  var titles = List<Text>()
  for _ in 0..7 {
    tab.press("e")
    wait(100ms)
    titles.append(tab.texts(css(".elk-card strong")))
  }

  expect titles == [
    "Indigo elder, aged 11", "Indigo cow, aged 8", "Indigo bull, aged 6", "Indigo cow, aged 5",
    "Indigo cow, aged 3", "Indigo bull, aged 3", "Indigo cow, aged 1",
  ]

  tab.press("e")
  wait(100ms)
  expect tab.count(css(".elk-card")) == 0
}
