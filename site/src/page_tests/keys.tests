// The keyboard's shortcuts. Those for the brushes, cards, ghosts and almanac are tested with them.
import test_tabs { css, open_tab, wait }

with test_tabs

test "the keys choose a paint, wind the painting and open the guide" {
  tab = open_tab("/")
  tab.press("l")
  tab.press("p")
  tab.press("right")
  wait(100ms)
  expect tab.attribute("Late snow", "aria-pressed") == "true"
  expect tab.attribute("Pause", "aria-pressed") == "true"
  expect tab.value("Place in the valley") == "17"
  expect tab.attribute(css(".herd.dye-madder"), "aria-pressed") == "false"

  tab.click(css(".herd.dye-indigo"))
  wait(100ms)
  expect tab.attribute(css(".herd.dye-indigo"), "aria-pressed") == "true"

  tab.press("?")
  expect tab.texts(css(".legend li")) == ["too early", "in step", "too late"]
  expect tab.has_text(css(".guide"), "A drift that's too deep to wade earns nothing")
  expect tab.has_text(css(".guide"), "A herd is led by its oldest elk that isn't snowed in")
  expect tab.has_text(css(".guide"), "Wipe takes your painting off again.")
  expect tab.has_text(css(".guide"), "Even one dab can shift a score a few points")
  tab.click("Back to the valley")
  expect tab.count(css(".legend li")) == 0
}

test "a key that's held down winds on and on, but only pauses or hurries once" {
  tab = open_tab("/")
  for (key, button) in [("p", "Pause"), ("h", "Hurry the days")] {
    tab.key_down(key)
    for _ in 0..3 {
      tab.key_repeat(key)
      expect tab.attribute(button, "aria-pressed") == "true"
    }

    tab.key_up(key)
  }

  tab.key_down("right")
  tab.key_repeat("right")
  wait(100ms)
  expect tab.value("Place in the valley") == "19"
}
