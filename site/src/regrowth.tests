import ./pool { Food, Move, Pool, Wedge }
import ./star { Run }

fn regrowth_of(before: Pool, move: Move, at: Int) -> Regrowth {
  var after = before
  after.play(move)
  Regrowth(before.guest, at, before.wound(move), after.guest)
}

fn showing(figure: Figure) -> List<Slice> { figure.slices.filter(slice => slice.presence > 0.0) }

fn numbers_at(regrowth: Regrowth, time: F64) -> List<Number> {
  showing(regrowth.figure_at(time)).map(slice => slice.number)
}

fn is_same_picture(a: [Slice], b: [Slice]) -> Bool {
  a.size == b.size and a.all(one => b.any(other => {
    one.number == other.number
      and one.bend.is_near(other.bend, 0.001)
      and turn_between(one.from, other.from).abs() < 0.001
  }))
}

test "the wedge leaves, the wound closes, and the missing numbers grow in order" {
  regrowth = regrowth_of(Pool(), :feed(:guest, :fish, 0), 0)
  expect numbers_at(regrowth, 0.95) == [9, 10, 11, 12, 13, 14]
  expect numbers_at(regrowth, 1.2) == [9, 10, 11, 12, 13, 14, 13, 12]
}

test "an offered wedge is in place before anything grows" {
  regrowth =
    regrowth_of(Pool.after([:feed(:guest, :snail, 2)]), :offer(:guest, Wedge { slot: 0 }, 2), 2)
  expect numbers_at(regrowth, 0.95)[12..] == [5, 6, 3, 4]
  expect regrowth.sprouts().map(sprout => sprout.0) == [5, 4, 5, 6]
}

test "the animation starts at the old picture and ends at the new" (
  steps: List<(Food, u8, Bool, Bool)>,
) {
  var pool = Pool()
  for (food, place, is_offer, is_flipped) in steps[..min(steps.size, 8)] {
    at = Int(place) % pool.guest.size()
    move = if is_offer {
      Move.offer(:guest, Wedge { slot: 0, is_flipped }, at)
    } else {
      Move.feed(:guest, food, at)
    }

    if pool.refusal(move) is not none { continue }
    regrowth = regrowth_of(pool, move, at)
    expect is_same_picture(showing(regrowth.figure_at(0.0)), Figure.of(pool.guest).slices)
    pool.play(move)
    last = regrowth.figure_at(regrowth.duration())
    expect is_same_picture(showing(last), Figure.of(pool.guest).slices)
  }
}

test "a wedge that's set free starts open, closes, and only then grows its missing numbers" {
  regrowth = Regrowth.of_birth(4, Star([3, 4, 5, 6]))
  sweeps =
    [0.0, 0.65, 0.95].map(time => regrowth.figure_at(time).slices.sum(slice => slice.width()))
  expect sweeps.map(sweep => sweep.round()) == [103.0, 231.0, 360.0]
  expect numbers_at(regrowth, 0.0) == [3, 4, 5, 6] and numbers_at(regrowth, 0.95) == [3, 4, 5, 6]
  expect numbers_at(regrowth, 1.1) == [3, 4, 5, 6, 5]
}

test "a birth ends at the newborn's picture" (wedge: Run) {
  newborn = Star(wedge[..min(wedge.size, 8)])
  regrowth = Regrowth.of_birth(min(wedge.size, 8), newborn)
  last = regrowth.figure_at(regrowth.duration())
  expect is_same_picture(showing(last), Figure.of(newborn).slices)
}
