import test_tabs { css }
import ./helpers { open_day_off }

with test_tabs

test "the handbook states the rule for ties, and keys do nothing to the guest behind it" {
  tab = open_day_off()
  tab.click("Handbook")
  expect tab.texts(css("dialog .outcome")) == ["Grows 5 4 3", "Grows 9 10 11 12 13 14"]
  expect tab.has_text(css("dialog"), "Two numbers 7 apart are a tie.")
  tab.press("8")
  tab.press("escape")
  expect tab.count(css("dialog")) == 0 and not tab.is_visible("Feed here")
}

test "clicking about at random never breaks the page" {
  set_time_limit(120s)
  tab = open_day_off()
  tab.set_frame_rate(4)
  tab.run_random_steps(150)
}
