test "numbers that follow smoothly have nothing between them" {
  expect missing_between(4, 4) == []
  expect missing_between(4, 5) == [] and missing_between(5, 4) == []
  expect missing_between(14, 1) == [] and missing_between(1, 14) == []
}

test "the shorter way may count up or down, and may pass 14" {
  expect missing_between(2, 6) == [3, 4, 5]
  expect missing_between(6, 2) == [5, 4, 3]
  expect missing_between(12, 3) == [13, 14, 1, 2]
  expect missing_between(1, 9) == [14, 13, 12, 11, 10]
}

test "a tie counts up, whichever number comes first" {
  expect missing_between(1, 8) == [2, 3, 4, 5, 6, 7]
  expect missing_between(8, 1) == [9, 10, 11, 12, 13, 14]
}

// The numbers that are passed on a walk round the clock, one step at a time.
fn walk(from: Int, to: Int, step: Int) -> List<Int> {
  var passed = List<Int>(), at = from
  while at != to {
    at += step
    if at == 15 { at = 1 }
    if at == 0 { at = 14 }
    if at != to { passed.push(at) }
  }

  passed
}

test "every pair heals as a walk round the clock would" {
  for from in 1..=14 {
    for to in 1..=14 {
      (up, down) = (walk(from, to, 1), walk(from, to, -1))
      expected = if down.size < up.size { down } else { up }
      expect missing_between(from, to).map(number => Int(number)) == expected
    }
  }
}
