fn arm_names(star: Star) -> Text {
  star.arms().map(arm => "{arm.number} {arm.curl.name}").join(", ")
}

test "the ambassador has seven plain arms" {
  expect Star.ambassador().arms().map(arm => Int(arm.number)) == [2, 4, 6, 8, 10, 12, 14]
  expect Star.ambassador().arms().all(arm => arm.curl == :plain)
}

test "a short wedge heals back along itself" {
  expect Star([3, 4, 5, 6]).ring == [3, 4, 5, 6, 5, 4]
  expect arm_names(Star([3, 4, 5, 6])) == "4 plain, 6 straight, 4 mirrored"
}

test "a wedge of eight is a tie, so it heals into a whole star unless it's flipped" {
  expect Star([1, 2, 3, 4, 5, 6, 7, 8]) == Star.ambassador()
  expect Star([8, 7, 6, 5, 4, 3, 2, 1]).ring == [8, 7, 6, 5, 4, 3, 2, 1, 2, 3, 4, 5, 6, 7]
}

test "every gap in a ring is filled" {
  expect Star([1, 5, 12]).ring == [1, 2, 3, 4, 5, 6, 7, 8, 9, 10, 11, 12, 13, 14]
}

test "like numbers grow nothing between them, and each has its own arm" {
  expect arm_names(Star([3, 4, 4])) == "4 plain, 4 mirrored"
  expect arm_names(Star([4])) == "4 straight"
  expect arm_names(Star([3])) == ""
}

test "an arm's curl is read across 14 and 1" {
  expect arm_names(Star([13, 14, 1])) == "14 plain, 14 mirrored"
}

test "healing a second time changes nothing" (touching: Run) {
  expect Star(Star(touching).ring) == Star(touching)
}

test "a star looks like itself turned, and not like its reflection or a part of itself" {
  star = Star.ambassador()
  expect star.looks_like(Star([6, 12, 3]))
  expect not star.looks_like(Star([3, 12, 6]))
  expect not star.looks_like(Star([1, 7])) and not Star([3]).looks_like(star)
  expect Star([3]).looks_like(Star([5]))
}

test "the order of the arms matters" {
  expect not Star([2, 6, 3, 4]).looks_like(Star([2, 4, 3, 6]))
}

test "each curl matters, even when the arms have the same numbers" {
  twins = Star([1, 2, 2, 8])
  expect arm_names(twins).starts_with("2 plain, 2 plain, 4 plain")
  doubled_back = Star([1, 2, 1, 2, 8])
  expect arm_names(doubled_back).starts_with("2 straight, 2 plain, 4 plain")
  expect not doubled_back.looks_like(twins) and not twins.looks_like(doubled_back)

  expect arm_names(Star([2, 2, 2, 1])) == "2 plain, 2 straight, 2 mirrored"
  expect not Star([2, 2, 2, 1]).looks_like(Star([2, 2, 2, 3]))
}

test "a star looks like itself wherever its ring begins" (touching: Run, turn: u8) {
  star = Star(touching)
  expect star.looks_like(Star(turned(star.ring, Int(turn) % star.size())))
}
