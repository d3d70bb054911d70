// The guest's pool, and the four things that a host can do there.
import ./clock { Number, is_smooth, no_way_is_shorter }
import ./star { Run, Star, healed, is_smooth_ring, turned }

// No body will shed so much that it has fewer numbers than this.
pub const fewest_numbers = 2

// Past this many numbers, they'd be too small to read.
pub const most_numbers = 56
pub const tray_room = 6
pub const nursery_room = 4

pub table Food | label: Str | wedge_size: Int {
  roe          | "Roe"      | 1
  snail        | "Snail"    | 2
  shrimp       | "Shrimp"   | 3
  worm         | "Worm"     | 4
  conch        | "Conch"    | 6
  fish         | "Fish"     | 8
}

// One of the wedges on the tray, and which way up it's held.
pub data Wedge { slot: Int, is_flipped: Bool = false }

// A relative goes by its rank in age among those in the pool, and the eldest's is 0.
pub type Body = guest | relative(rank: Int)

// A meal loosens the wedge that begins `at` a place. An offered wedge goes in just before `at`.
pub type Move =
  | feed(body: Body, food: Food, at: Int)
  | offer(body: Body, wedge: Wedge, at: Int)
  | release(wedge: Wedge)
  | toss(slot: Int)

// A toss is played, kept and undone among the moves, but it's only tidying, and doesn't count.
pub fn Move.counts(self) -> Bool { self is not :toss(_) }

pub fn count_of(moves: [Move]) -> Int { moves.count(move => move.counts()) }

// The body that a meal or an offer is given to.
pub fn Move.body(self) -> Body? {
  if self is :feed(body, _, _) | :offer(body, _, _) { body } else { none }
}

pub type Refusal = too_small | too_large | tray_full | not_there

// Only this file can make or change a Pool, so the limits hold for every pool on the page. Claims
// give the README's numbers and not the constants, so that a slip in one of those is caught too.
pub type Pool {
  pub readonly guest: Star = Star.ambassador(),
  pub readonly tray: List<Run> = [],
  pub readonly relatives: List<Star> = [],
}
  claim 2 <= @guest.ring.size <= 56
  claim @tray.size <= 6
  claim @relatives.size <= 4
  claim every wedge in @tray { wedge.size <= 8 }
  claim every relative in @relatives { relative.ring.size <= 56 }

// The pool on the guest's arrival.
pub fn Pool.new() -> Pool {
  claim result.guest == Star.ambassador() and result.tray.is_empty() and result.relatives.is_empty()

  Pool {}
}

pub fn Pool.has(self, body: Body) -> Bool {
  if body is :relative(rank) { 0 <= rank < @relatives.size } else { true }
}

pub fn Pool.star_of(self, body: Body) -> read Star {
  require @has(body)
  claim if body is :relative(rank) { result == @relatives[rank] } else { result == @guest }

  if body is :relative(rank) { @relatives[rank] } else { @guest }
}

// What a move leaves to heal. `kept` runs clockwise from one side of the wound round to the other.
pub data Wound { kept: List<Number> = [], shed: List<Number> = [], added: List<Number> = [] }

// The numbers of the ring that's about to heal.
pub fn Wound.touching(self) -> List<Number> { @kept + @added }

// The pairs of numbers that are brought together, each in clockwise order.
pub fn Wound.joins(self) -> List<(Number, Number)> {
  claim match (@kept, @added) {
    ([], run) | (run, []) => result == [(run[run.size - 1], run[0])]
    (kept, added) => result == [(kept[kept.size - 1], added[0]), (added[added.size - 1], kept[0])]
  }

  ring = @touching()
  closing = (ring[ring.size - 1], ring[0])
  if @kept.is_empty() or @added.is_empty() { return [closing] }
  [(@kept[@kept.size - 1], @added[0]), closing]
}

pub fn Pool.holds(self, wedge: Wedge) -> Bool {
  claim result == (@tray.get(wedge.slot) is not none)

  0 <= wedge.slot < @tray.size
}

pub fn Pool.numbers_of(self, wedge: Wedge) -> List<Number> {
  require @holds(wedge)
  spec shed = @tray[wedge.slot]
  claim result.size == shed.size
  claim every i in 0..shed.size {
    result[i] == shed[if wedge.is_flipped { shed.size - 1 - i } else { i }]
  }

  if wedge.is_flipped { @tray[wedge.slot].reversed() } else { @tray[wedge.slot] }
}

// The README's reasons for turning a move down. There are no others.
spec fn rightful_refusal(pool: Pool, move: Move) -> Refusal? {
  if move is :offer(_, wedge, _) | :release(wedge)
      and (wedge.slot < 0 or wedge.slot >= pool.tray.size) {
    return :not_there
  }

  if move is :toss(slot) and (slot < 0 or slot >= pool.tray.size) { return :not_there }
  :feed(body, _, at) | :offer(body, _, at) = move else return none
  if body is :relative(rank) and (rank < 0 or rank >= pool.relatives.size) { return :not_there }
  ring = pool.star_of(body).ring
  if at < 0 or at >= ring.size { return :not_there }
  match move {
    :feed(_, food, _) if ring.size < food.wedge_size + 2 => :too_small
    :feed(_, _, _) if pool.tray.size == 6 => :tray_full
    :offer(_, wedge, _) if closed_up(ring[at..] + ring[..at] + pool.numbers_of(wedge)).size > 56 =>
      :too_large
    else => none
  }
}

pub fn Pool.has_place(self, body: Body, at: Int) -> Bool {
  @has(body) and 0 <= at < @star_of(body).size()
}

// Says why a move would be turned down, if it would.
pub fn Pool.refusal(self, move: Move) -> Refusal? {
  claim result == rightful_refusal(self, move)

  match move {
    :feed(body, food, at) => {
      if not @has_place(body, at) { return :not_there }
      if @star_of(body).size() - food.wedge_size < fewest_numbers { return :too_small }
      if @tray.size >= tray_room { return :tray_full }
    }
    :offer(body, wedge, at) => {
      if not (@holds(wedge) and @has_place(body, at)) { return :not_there }
      if Star(@wound(move).touching()).size() > most_numbers { return :too_large }
    }
    :release(wedge) => if not @holds(wedge) { return :not_there }
    :toss(slot) => if not @holds(Wedge { slot }) { return :not_there }
  }

  none
}

pub fn Pool.wound(self, move: Move) -> Wound {
  claim match move {
    :feed(body, food, at) => result.shed + result.kept == turned(@star_of(body).ring, at)
      and result.shed.size == food.wedge_size
      and result.added.is_empty()
    :offer(body, wedge, at) => result.kept == turned(@star_of(body).ring, at)
      and result.added == @numbers_of(wedge)
      and result.shed.is_empty()
    :release(wedge) =>
      result.added == @numbers_of(wedge) and result.kept.is_empty() and result.shed.is_empty()
    :toss(_) => result == Wound {}
  }

  match move {
    :feed(body, food, at) => {
      ring = turned(@star_of(body).ring, at)
      Wound { kept: ring[food.wedge_size..], shed: ring[..food.wedge_size] }
    }
    :offer(body, wedge, at) => Wound {
      kept: turned(@star_of(body).ring, at),
      added: @numbers_of(wedge),
    }
    :release(wedge) => Wound { added: @numbers_of(wedge) }
    :toss(_) => Wound {}
  }
}

pub spec fn closed_up(touching: [Number]) -> [Number] { healed(touching, touching.size) }

// What's kept is smooth, so only the wound grows anything. The shed wedge was one smooth way across
// that wound, and healing finds none longer.
proof fn regrows_no_more_than_it_shed(ring: [Number], shed: Int) {
  require is_smooth_ring(ring) and 0 < shed < ring.size
  claim closed_up(ring[shed..]).size <= ring.size

  nothing_grows_within(ring[shed..], ring.size - shed - 1)
  no_way_is_shorter([ring[ring.size - 1]] + ring[..=shed])
}

proof fn nothing_grows_within(run: [Number], count: Int) {
  require is_smooth(run) and 0 <= count < run.size
  claim healed(run, count).size == count

  if count > 0 { nothing_grows_within(run, count - 1) }
}

// At most six numbers grow after each, so a wedge that's set free starts within the limit.
proof fn grows_at_most_sevenfold(ring: [Number], count: Int) {
  require 0 <= count <= ring.size
  claim healed(ring, count).size <= 7 * count

  if count > 0 { grows_at_most_sevenfold(ring, count - 1) }
}

pub fn Pool.play(edit self, move: Move) {
  claim never panics
  claim fails == ((old self).refusal(move) is not none)
  claim if fails { identical(self, old self) }

  // A meal moves one wedge to the tray, and the rest of the body closes up and heals.
  claim if succeeds and move is :feed(body, food, at) {
    ring = turned((old self).star_of(body).ring, at)
    @star_of(body).ring == closed_up(ring[food.wedge_size..])
      and @tray.size == old @tray.size + 1
      and @tray[..old @tray.size] == old @tray
      and @tray[old @tray.size] == ring[..food.wedge_size]
  }

  // An offered wedge joins the whole of the body, and both joins heal.
  claim if succeeds and move is :offer(body, wedge, at) {
    @star_of(body).ring
      == closed_up(turned((old self).star_of(body).ring, at) + (old self).numbers_of(wedge))
  }

  // Neither of those touches another body, or changes which relative is the elder.
  claim if move is :feed(body, _, _) | :offer(body, _, _) {
    (body == :guest or @guest == old @guest)
      and @relatives.size == old @relatives.size
      and every rank in 0..@relatives.size {
        body == :relative(rank) or @relatives[rank] == (old @relatives)[rank]
      }
  }

  // A wedge that's set free heals by the same rule, and the guest isn't touched.
  claim if succeeds and move is :release(wedge) {
    @relatives[@relatives.size - 1].ring == closed_up((old self).numbers_of(wedge))
      and @guest == old @guest
  }

  // The others stay as they are, except that the eldest of four makes room.
  claim if succeeds and move is :release(_) {
    @relatives[..@relatives.size - 1]
      == (old @relatives)[if old @relatives.size == 4 { 1 } else { 0 }..]
  }

  // A wedge can be used only once, and using it costs no other.
  claim if succeeds and move is :offer(_, wedge, _) | :release(wedge) {
    @tray == (old @tray)[..wedge.slot] + (old @tray)[wedge.slot + 1..]
  }

  // A toss takes away just its wedge, and changes no body.
  claim if succeeds and move is :toss(slot) {
    @tray == (old @tray)[..slot] + (old @tray)[slot + 1..]
      and @guest == old @guest
      and @relatives == old @relatives
  }

  // No body wastes away, a meal never makes one larger, and an offered wedge always does.
  claim if succeeds and move is :feed(body, _, _) {
    2 <= @star_of(body).ring.size <= (old self).star_of(body).ring.size
  }

  claim if succeeds and move is :offer(body, _, _) {
    @star_of(body).ring.size > (old self).star_of(body).ring.size
  }

  if @refusal(move) is some(refusal) { fail refusal }
  wound = @wound(move)
  match move {
    :feed(body, food, at) => {
      proof regrows_no_more_than_it_shed(turned(@star_of(body).ring, at), food.wedge_size)
      grown = Star(wound.touching())
      @tray.push(wound.shed)
      if body is :relative(rank) { @relatives[rank] = grown } else { @guest = grown }
    }
    :offer(body, wedge, _) => {
      grown = Star(wound.touching())
      _ = @tray.remove(wedge.slot)
      if body is :relative(rank) { @relatives[rank] = grown } else { @guest = grown }
    }
    :release(wedge) => {
      proof grows_at_most_sevenfold(wound.touching(), wound.added.size)
      _ = @tray.remove(wedge.slot)

      // The eldest swims out to sea when the nursery is full.
      if @relatives.size >= nursery_room { _ = @relatives.remove(0) }
      @relatives.push(Star(wound.touching()))
    }
    :toss(slot) => _ = @tray.remove(slot)
  }
}

// The pool that `play` would leave, or none if it would refuse. Claims can't call `play` itself.
pub fn Pool.then(self, move: Move) -> Pool? {
  claim never panics
  claim (result is none) == (@refusal(move) is not none)

  var next = self
  next.play(move) catch _ { return none }
  next
}

// The pool that some moves make from the guest's arrival, or none if one of them is refused.
pub spec fn outcome_of(moves: [Move]) -> Pool? {
  move = moves.last() else return Pool()
  (try outcome_of(moves[..moves.size - 1])).then(move)
}

// Once a move is refused, no later one makes up for it.
pub proof fn refusal_is_final(moves: [Move], count: Int) {
  require 0 <= count <= moves.size
  claim if outcome_of(moves[..count]) is none { outcome_of(moves) is none }

  if count < moves.size { refusal_is_final(moves[..moves.size - 1], count) }
}

pub fn Pool.after(moves: [Move]) -> Pool {
  claim fails == (outcome_of(moves) is none)
  claim if succeeds { identical(outcome_of(moves), some(result)) }

  var pool = Pool()
  for done, move in moves {
    invariant identical(outcome_of(moves[..done]), some(pool))

    proof refusal_is_final(moves, done + 1)
    pool.play(move)
  }

  pool
}
