import ./link

fn visit_of(moves: Str) -> Visit {
  var visit = Visit()
  for move in link.salvage(moves) { visit.play(move) }
  visit
}

const four = "roe.0-free.0-roe.0-free.0-roe.0-free.0-roe.0-free.0-roe.0"

test "the chosen relative stays as its elder leaves and comes back, and goes if it's the eldest" {
  (before, after) = (visit_of(four), visit_of("{four}-free.0"))
  bodies = [Body.guest, :relative(0), :relative(1), :relative(2), :relative(3)]
  expect bodies.map(body => after_step(body, before, after))
    == [:guest, :guest, :relative(0), :relative(1), :relative(2)]
  expect bodies.map(body => after_undo(body, after, before))
    == [:guest, :relative(1), :relative(2), :relative(3), :guest]
}

test "a meal or an offer that's redone or undone brings its body to the middle" {
  (move, body) = each(("roe.0", Body.guest), ("offer.0.0_2", :relative(2)))
  (before, after) = (visit_of(four), visit_of("{four}-{move}"))
  expect after_step(:relative(1), before, after) == body
  expect after_undo(:relative(1), after, before) == body
}

test "the guest returns on Start over, and stays when that's undone" {
  family = visit_of("{four}-offer.0.0_2")
  expect after_step(:relative(2), family, Visit()) == :guest
  expect after_undo(:guest, Visit(), family) == :guest
}

test "a relative that a shown move takes back isn't mistaken for the one that's born in its place" {
  (own, shown) = (visit_of("shrimp.2-shrimp.0-free.1"), visit_of("shrimp.2-free.0"))
  expect after_step(:relative(0), own, shown) == :guest
  expect after_undo(:relative(0), shown, own) == :guest
}

test "undoing a shown meal finds its relative among the host's own, or else the guest" {
  shown = visit_of("{four}-offer.0.0_1")
  expect after_undo(:guest, shown, visit_of("{four}-free.0")) == :relative(0)
  expect after_undo(:guest, shown, visit_of("{four}-free.0-roe.0-free.0")) == :guest
}

test "a toss, and undoing it, leave any body in the middle, whichever was last fed" {
  (before, after) = (visit_of("{four}-roe.0"), visit_of("{four}-roe.0-toss.0"))
  for body in [Body.guest, :relative(0), :relative(3)] {
    expect after_step(body, before, after) == body and after_undo(body, after, before) == body
  }
}
