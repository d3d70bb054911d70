// The guest's pool, and the three things that a host can do there.
import ./clock { Number }
import ./star { Run, Star, healed, turned }

// The guest won't shed so much that it has fewer numbers than this.
pub const fewest_numbers = 2

// Past this many numbers, they'd be too small to read.
pub const most_numbers = 56
pub const tray_room = 6
pub const nursery_room = 4

pub table Food | label: Str | wedge_size: Int {
  roe          | "Roe"      | 1
  snail        | "Snail"    | 2
  shrimp       | "Shrimp"   | 3
  worm         | "Worm"     | 4
  conch        | "Conch"    | 6
  fish         | "Fish"     | 8
}

// One of the wedges on the tray, and which way up it's held.
pub data Wedge { slot: Int, is_flipped: Bool = false }

// A meal loosens the wedge that begins `at` a place. An offered wedge goes in just before `at`.
pub type Move = feed(food: Food, at: Int) | offer(wedge: Wedge, at: Int) | release(wedge: Wedge)

pub type Refusal = too_small | too_large | tray_full | not_there

pub data Pool { guest: Star = Star.ambassador(), tray: List<Run> = [], relatives: List<Star> = [] }

// What a move leaves to heal. `kept` runs clockwise from one side of the wound round to the other.
pub data Wound { kept: List<Number> = [], shed: List<Number> = [], added: List<Number> = [] }

// The numbers of the ring that's about to heal.
pub fn Wound.touching(self) -> List<Number> { @kept + @added }

// The pairs of numbers that are brought together, each in clockwise order.
pub fn Wound.joins(self) -> List<(Number, Number)> {
  ring = @touching()
  closing = (ring[ring.size - 1], ring[0])
  if @kept.is_empty() or @added.is_empty() { return [closing] }
  [(@kept[@kept.size - 1], @added[0]), closing]
}

pub fn Pool.holds(self, wedge: Wedge) -> Bool { 0 <= wedge.slot < @tray.size }

pub fn Pool.numbers_of(self, wedge: Wedge) -> List<Number> {
  require @holds(wedge)
  spec shed = @tray[wedge.slot]
  claim result.size == shed.size
  claim every i in 0..shed.size {
    result[i] == shed[if wedge.is_flipped { shed.size - 1 - i } else { i }]
  }

  if wedge.is_flipped { @tray[wedge.slot].reversed() } else { @tray[wedge.slot] }
}

// Says why the guest would turn a move down, if it would.
pub fn Pool.refusal(self, move: Move) -> Refusal? {
  match move {
    :feed(food, at) => {
      if not (0 <= at < @guest.size()) { return :not_there }
      if @guest.size() - food.wedge_size < fewest_numbers { return :too_small }
      if @tray.size >= tray_room { return :tray_full }
    }
    :offer(wedge, at) => {
      if not (@holds(wedge) and 0 <= at < @guest.size()) { return :not_there }
      if Star(@wound(move).touching()).size() > most_numbers { return :too_large }
    }
    :release(wedge) => if not @holds(wedge) { return :not_there }
  }

  none
}

pub fn Pool.wound(self, move: Move) -> Wound {
  match move {
    :feed(food, at) => {
      ring = turned(@guest.ring, at)
      Wound { kept: ring[food.wedge_size..], shed: ring[..food.wedge_size] }
    }
    :offer(wedge, at) => Wound { kept: turned(@guest.ring, at), added: @numbers_of(wedge) }
    :release(wedge) => Wound { added: @numbers_of(wedge) }
  }
}

pub spec fn closed_up(touching: [Number]) -> [Number] { healed(touching, touching.size) }

pub fn Pool.play(edit self, move: Move) {
  claim fails == ((old self).refusal(move) is not none)
  claim if fails { identical(self, old self) }

  // A meal moves one wedge to the tray, and the rest of the guest closes up and heals.
  claim if succeeds and move is :feed(food, at) {
    ring = turned(old @guest.ring, at)
    @guest.ring == closed_up(ring[food.wedge_size..])
      and @tray.size == old @tray.size + 1
      and @tray[..old @tray.size] == old @tray
      and @tray[old @tray.size] == ring[..food.wedge_size]
      and @relatives == old @relatives
  }

  // An offered wedge joins the whole of the guest, and both joins heal.
  claim if succeeds and move is :offer(wedge, at) {
    @guest.ring == closed_up(turned(old @guest.ring, at) + (old self).numbers_of(wedge))
      and @relatives == old @relatives
  }

  // A wedge that's set free heals by the same rule, and the guest isn't touched.
  claim if succeeds and move is :release(wedge) {
    @relatives[@relatives.size - 1].ring == closed_up((old self).numbers_of(wedge))
      and @guest == old @guest
  }

  // A wedge can be used only once, and using it costs no other.
  claim if succeeds and move is :offer(wedge, _) | :release(wedge) {
    @tray == (old @tray)[..wedge.slot] + (old @tray)[wedge.slot + 1..]
  }

  // The guest never wastes away, and an offered wedge always makes it larger.
  claim @guest.size() >= min(old @guest.size(), fewest_numbers)
  claim if succeeds and move is :offer(_, _) { @guest.size() > old @guest.size() }

  if @refusal(move) is some(refusal) { fail refusal }
  wound = @wound(move)
  grown = Star(wound.touching())
  match move {
    :feed(_, _) => {
      @tray.push(wound.shed)
      @guest = grown
    }
    :offer(wedge, _) => {
      _ = @tray.remove(wedge.slot)
      @guest = grown
    }
    :release(wedge) => {
      _ = @tray.remove(wedge.slot)

      // The eldest swims out to sea when the nursery is full.
      if @relatives.size >= nursery_room { _ = @relatives.remove(0) }
      @relatives.push(grown)
    }
  }
}

// The pool after some moves, made from the guest's arrival.
pub fn Pool.after(moves: [Move]) -> Pool {
  var pool = Pool {}
  for move in moves { pool.play(move) }
  pool
}
