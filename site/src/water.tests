// Where the numbers, the arms and the seam are drawn.
import test_tabs { BrowserTab, css }
import ./helpers { aim_until, feed, guest, open_day_off }

with test_tabs

// The angle at which something is drawn, in degrees clockwise from the top of the pool.
fn bearing(tab: BrowserTab, target: Str) -> F64 {
  (box, pool) = (tab.bounding_box(target), tab.bounding_box(css(".pool")))
  x = box.x + box.width / 2.0 - (pool.x + pool.width / 2.0)
  y = box.y + box.height / 2.0 - (pool.y + pool.height / 2.0)
  x.atan2(-y).to_degrees().floor_mod(360.0)
}

test "the numbers are drawn clockwise, as on a clock" {
  tab = open_day_off()
  for number in 1..=13 {
    angle = bearing(tab, css(".guest .numeral", text: "{number}"))
    expect angle.is_near(F64(number) * 360.0 / 14.0, 1.0)
  }
}

test "a plain arm curls clockwise from its number, and a mirrored one the other way" {
  tab = open_day_off()
  feed(tab, "Fish", "1 2 3 4 5 6 7 8")
  expect guest(tab) == "9 10 11 12 13 14 13 12 11 10"

  // The five arms stand 72 degrees apart, with 14 at the top.
  expect 72.0 - bearing(tab, css("[data-arm='12 mirrored'] .spots")) > 4.0
  expect bearing(tab, css("[data-arm='12 plain'] .spots")) - 288.0 > 4.0
}

test "an aimed wedge is marked at its seam, with its numbers in clockwise order" {
  tab = open_day_off()
  feed(tab, "Shrimp", "11 12 13")
  tab.click("Wedge 11 12 13")
  aim_until(tab, "between 3 and 4.")

  // The seam is at the edge of arm 4, whose middle is at 102.9 degrees and which is 33.4 wide.
  expect bearing(tab, css(".seam > path")).is_near(86.1, 1.0)
  expect bearing(tab, css(".seam text", text: "11")) < 80.0
  expect bearing(tab, css(".seam text", text: "13")) > 92.0
}
