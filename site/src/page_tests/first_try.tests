// README.md's first thing to try, step by step.
import test_tabs { css, wait }
import ../paint/stage { middle_of }
import ../rules/fixtures { opening_day, pass_until }
import ./viewer { open_undrawn, point_at_site }

with test_tabs

test "a viewer who scrubs late snow over Madder buries it, and frees it with Wipe" {
  set_time_limit(20m)
  tab = open_undrawn()

  // The page follows Madder as it opens, and a viewer may take a while to pause it.
  seconds = each(1, 12)
  tab.click(css(".herd.dye-madder"))
  tab.press("p")
  wait(1s * seconds)
  tab.press("p")
  wait(3s)
  var valleys = opening_day()
  pass_until(edit valleys, 1, 560 + 10 * seconds)
  sites = valleys.painted.herd(:madder).elk.map(elk => middle_of(elk.forager.at))

  for (brush, is_snowed_in) in [("Late snow", true), ("Wipe", false)] {
    tab.click(brush)
    point_at_site(tab, sites[0].x, sites[0].y)
    tab.pointer_down()
    for site in sites {
      point_at_site(tab, site.x, site.y)
      wait(700ms)
    }

    tab.pointer_up()
    tab.press("p")
    wait(2s)
    if is_snowed_in {
      expect tab.has_text(css(".toasts"), "Madder's elder is snowed in. Sunshine would open a way.")
    }

    wait(3s)
    tab.press("p")
    expect tab.has_text(css(".herd.dye-madder"), "Snowed in") == is_snowed_in
    expect tab.has_text(css(".dye-madder > .left-alone"), "(−")
  }
}
