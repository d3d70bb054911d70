import ./star { Run }

test "the ambassador stands like a clock, with 14 at the top and 7 at the bottom" {
  slices = Figure.of(Star.ambassador()).slices
  expect slices[13].middle().is_near(0.0, 0.001)
  expect slices[6].middle().floor_mod(360.0).is_near(180.0, 0.001)
}

test "a star stands the same way wherever its ring begins" (touching: Run) {
  star = Star(touching)
  other = Star(turned(star.ring, star.size() / 3))
  expect turned(star.ring, top_place(star)) == turned(other.ring, top_place(other))
}

test "the slices go once round, and the even ones have arms" (touching: Run) {
  slices = Figure.of(Star(touching)).slices
  expect slices.sum(slice => slice.width()).is_near(360.0, 0.001)
  expect slices.all(slice => (slice.curl is not none) == (slice.number % 2 == 0))
}

test "pointing at a number picks the wedge round it, or the nearer seam" {
  figure = Figure.of(Star.ambassador())
  expect figure.place_near(0.0, 1) == 13 and figure.place_near(0.0, 3) == 12
  expect figure.place_near(180.0, 3) == 5
  expect figure.place_near(5.0, 0) == 0 and figure.place_near(355.0, 0) == 13
}
