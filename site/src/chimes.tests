import test_tabs { open_tab }

with test_tabs

test "turning the chimes off is remembered" {
  tab = open_tab("/")
  tab.click("Turn the chimes off")
  tab.reload()
  expect tab.is_visible("Turn the chimes on")
}
