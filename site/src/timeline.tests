import ./pool { Wedge }

test "an attempt knows how many moves came before the first that was shown" {
  var timeline = Timeline(Visit())
  for at in [0, 5] { timeline.play(:feed(:guest, :roe, at)) }
  expect timeline.visit.unaided_moves == 2 and not timeline.visit.was_helped()

  // The guest takes the second move back, and shows two of its own.
  way: List<Move> = [:feed(:guest, :roe, 0), :feed(:guest, :roe, 1), :release(Wedge { slot: 0 })]
  for count in [2, 3] { timeline.show(way[..count]) }
  timeline.play(:feed(:guest, :roe, 2))
  expect timeline.visit.unaided_moves == 1 and timeline.visit.was_helped()
}
