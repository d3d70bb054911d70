// Winning pearls, and keeping them.
import test_tabs { css, open_tab }
import ./helpers { feed, hold_the_keepsake, offer, open_page, record_key, title, verdict }

with test_tabs

test "a slow way earns no pearl, and never takes one away" {
  tab = open_tab("/")
  feed(tab, "Shrimp", "7 8 9")
  hold_the_keepsake(tab)
  expect verdict(tab) == "Done in 3 moves. A pearl takes 2."
  expect tab.is_visible("The Keepsake, held")
  tab.click("Start over")
  hold_the_keepsake(tab)
  tab.click("Start over")
  feed(tab, "Shrimp", "7 8 9")
  hold_the_keepsake(tab)
  expect tab.is_visible("The Keepsake, pearl won")
}

test "two tabs keep each other's pearls, and a reload opens the first ceremony not held" {
  (one, other) = (open_tab("/"), open_tab("/"))
  other.click("The Double Handshake")
  feed(other, "Roe", "2")
  hold_the_keepsake(one)
  offer(other, "2", "1 and 2")
  one.reload()
  expect title(one) == "The Three Toasts" and one.count(css(".date.pearl")) == 2
}

test "a record that can't be read counts as none" {
  tab = open_tab("/")
  tab.store(:local, record_key, "[oops")
  tab.reload()
  hold_the_keepsake(tab)
  expect tab.is_visible("The Keepsake, pearl won")
}

test "a tab that missed another's pearl doesn't take it away" {
  tab = open_page()
  pearl = `{"best":{"The Keepsake":"pearl"}}`
  tab.store(:local, record_key, pearl, is_heard: false)
  feed(tab, "Shrimp", "7 8 9")
  hold_the_keepsake(tab)
  expect verdict(tab) == "Done in 3 moves. A pearl takes 2."
  expect tab.stored(:local, record_key) == pearl
}
