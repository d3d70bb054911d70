import test_tabs { BrowserTab, css, open_tab }
import ./helpers { corner, feed, open_day_off, open_page, set_free, verdict, wait_to_heal }

with test_tabs

fn row(tab: BrowserTab, selector: Str) -> Text {
  "{tab.texts(css("{selector} h3")).join("")}: {tab.texts(css("{selector} li")).join(", ")}"
}

const seven = "7 arms: 14, 2, 4, 6, 8, 10, 12"

test "each wanted relative has a row of arms" {
  tab = open_page()
  tab.click("The Family Portrait")
  expect tab.count(css(".wanted-kin")) == 2 and tab.count(css(".present-kin")) == 0
  expect row(tab, ".wanted-kin:nth-child(1)") == "A relative wants {seven}"
  expect row(tab, ".wanted-kin:nth-child(2)") == "Another wants 3 arms: 4, 6 straight, 4 mirrored"
}

test "the chosen relative's row follows it, and the guest's rows stay the guest's" {
  tab = open_page()
  tab.click("The Heirloom")
  feed(tab, "Worm", "3 4 5 6")
  set_free(tab, "3 4 5 6")
  tab.click(corner(1))
  expect row(tab, ".present-kin") == "This relative has 3 arms: 4, 6 straight, 4 mirrored"
  feed(tab, "Worm", "4 5 6 5")
  expect row(tab, ".present-kin") == "This relative has 1 arm: 4 straight"
  expect row(tab, ".present") == "The guest has {seven}"
  tab.click(corner(1))
  expect tab.count(css(".present-kin")) == 0 and row(tab, ".present") == "It has {seven}"
}

test "on a day off, the chosen relative has its row too" {
  tab = open_day_off("roe.1-free.0-roe.0-free.0")
  for (number, arms) in [(1, "1 arm: 2 straight"), (2, "0 arms: ")] {
    tab.click(corner(number))
    expect row(tab, ".present-kin") == "This relative has {arms}"
  }
}

fn difference(tab: BrowserTab) -> Text { tab.texts(css(".difference p")).join(" ") }

test "the card says which arms the guest lacks and which are spare, by number and curl" {
  tab = open_page()
  expect difference(tab) == "The guest matches its portrait."
  tab.click("The Three Toasts")
  expect difference(tab) == "Lacks: plain 6 and mirrored 6. Spare: none."
  tab.click("Tea in a Small Room")
  expect difference(tab) == "Lacks: mirrored 2, 14 and straight 12. Spare: plain 4, 6, 8, 10, 12."
  tab.click("The Heirloom")
  expect difference(tab) == "Lacks: straight 4, 6, 6. Spare: none."
  tab.click("The Masked Ball")
  expect difference(tab) == "Lacks: none. Spare: plain 2, 4, 6, 8, 10, 12, 14."
}

test "it speaks of the guest while a relative is chosen" {
  tab = open_page()
  feed(tab, "Shrimp", "5 6 7")
  set_free(tab, "5 6 7")
  tab.click(corner(1))
  expect difference(tab) == "The guest matches its portrait."
}

test "the card lists the arms that are wanted and the arms that there are" {
  tab = open_tab("/")
  tab.click("Tea in a Small Room")
  expect tab.texts(css(".tally h3")) == ["The guest wants 5 arms", "It has 7 arms"]
  expect tab.texts(css(".wanted li")) == ["14", "2", "2 mirrored", "14 mirrored", "12 straight"]
  expect tab.texts(css(".portrait .numeral")).join(" ") == "12 13 14 1 2 3 2 1 14 13"
  expect tab.texts(css(".prize")) == ["A pearl for doing it in 1 move"]
  feed(tab, "Fish", "1 2 3 4 5 6 7 8")
  wait_to_heal()
  expect tab.texts(css(".present li")) == ["14 straight", "12 mirrored", "10 mirrored", "10", "12"]
  expect verdict(tab) == ""
}
