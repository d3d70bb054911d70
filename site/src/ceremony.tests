import ./link
import ./program { program }
import ./whims

// What the attempt has once the guest has shown a move, after the host's `moves`.
fn shown(ceremony: Ceremony, moves: Str) -> Text {
  var visit = Visit()
  for move in link.salvage(moves) { visit.play(move) }
  link.encode(visit.after_showing(ceremony.way_for(visit.moves)))
}

test "a shown move keeps the tosses that the way can do without, and the moves after them" {
  masked_ball = program[10]
  expect shown(masked_ball, "fish.0-toss.0-shrimp.3-toss.0")
    == "fish.0-toss.0-shrimp.3-toss.0-shrimp.3"
  expect shown(masked_ball, "fish.0-toss.0-shrimp.4-toss.0") == "fish.0-toss.0-shrimp.3"
}

test "it takes back the toss of a wedge that the way needs, though another lies in its place" {
  mirrors = program[8]
  expect shown(program[0], "shrimp.2-toss.0") == "shrimp.2-free.0"
  expect shown(mirrors, "fish.0-fish.0-toss.0") == "fish.0-fish.0-flip.0.0"
  expect shown(mirrors, "fish.0-fish.0-toss.1") == "fish.0-fish.0-toss.1-flip.0.0"

  // This host's offer is spelled like the way's, but it's of the wrong wedge.
  expect shown(mirrors, "fish.0-toss.0-fish.0-flip.0.0") == "fish.0-fish.0"
}

test "a toss in a challenge's own way is shown with the next move, and never by itself" {
  way = link.salvage("roe.0-toss.0-fish.0-toss.0")
  challenge = whims.ceremony_for(way, "", "") else panic("the way makes no ceremony")
  expect shown(challenge, "") == "roe.0"
  for moves in ["roe.0", "roe.0-toss.0", "roe.0-toss.0-fish.0-toss.0-fish.0"] {
    expect shown(challenge, moves) == "roe.0-toss.0-fish.0"
  }
}
