// A star's body: a ring of numbers that has healed, and the arms that grow on it.
import ./clock { Number, count_on, follows, is_smooth, missing_between, shorter_way }

// Numbers in a row, read clockwise. In a ring, the last one touches the first.
pub type Run = List<Number> where it.size > 0

// There's no way to make or change a Star that leaves a gap in its numbers.
pub type Star { pub readonly ring: Run }
  claim is_smooth_ring(@ring)

pub spec fn is_smooth_ring(ring: [Number]) -> Bool {
  is_smooth(ring) and (ring.is_empty() or follows(ring[ring.size - 1], ring[0]))
}

// The place that's one step clockwise.
pub fn next_place(place: Int, size: Int) -> Int {
  if place == size - 1 { 0 } else { place + 1 }
}

// Each of a ring's first `count` numbers, and after it the ones that are missing before the next.
pub spec fn healed(ring: [Number], count: Int) -> [Number] {
  if count <= 0 or count > ring.size { return [] }
  number = ring[count - 1]
  healed(ring, count - 1) + [number] + missing_between(number, ring[count % ring.size])
}

// Closes some numbers into a ring, and heals it.
pub fn Star.new(touching: Run) -> Star {
  claim result.ring == healed(touching, touching.size)
  claim if is_smooth_ring(touching) { result.ring == touching }
  claim result.ring.size >= touching.size

  var ring = List<Number>()
  for place, number in touching {
    invariant ring == healed(touching, place)
    invariant ring.size >= place and (place == 0 or ring[0] == touching[0])
    invariant is_smooth(ring)
    invariant place == 0 or follows(ring[ring.size - 1], touching[place % touching.size])

    ring.push(number)
    ring.extend(missing_between(number, touching[next_place(place, touching.size)]))
  }

  Star { ring }
}

// The guest as it arrives, with each number once.
pub fn Star.ambassador() -> Star {
  claim result.ring.size == 14 and every i in 0..14 { result.ring[i] == i + 1 }

  Star([1, 2, 3, 4, 5, 6, 7, 8, 9, 10, 11, 12, 13, 14])
}

pub fn Star.size(self) -> Int { @ring.size }

// An arm curls toward its higher neighbor. That's clockwise in a plain arm and the other way in a
// mirrored one, and an arm with the same number on both sides stands straight.
pub type Curl = plain | mirrored | straight

pub data Arm { number: Number, curl: Curl }

pub fn bears_arm(number: Number) -> Bool { number % 2 == 0 }

// The curl that the rules give to the arm at a place in a smooth ring. Beside its twin, an arm goes
// by its other neighbor.
pub spec fn curl_at(ring: [Number], place: Int) -> Curl {
  require 0 <= place < ring.size

  before = ring[if place == 0 { ring.size - 1 } else { place - 1 }]
  after = ring[if place == ring.size - 1 { 0 } else { place + 1 }]
  if before == after { return :straight }
  counts_up = before == count_on(ring[place], -1) or after == count_on(ring[place], 1)
  if counts_up { :plain } else { :mirrored }
}

// An arm for each even number among a ring's first `count`.
pub spec fn arms_of(ring: [Number], count: Int) -> [Arm] {
  if count <= 0 or count > ring.size { return [] }
  number = ring[count - 1]
  if number % 2 == 1 { return arms_of(ring, count - 1) }
  arms_of(ring, count - 1) + [Arm { number, curl: curl_at(ring, count - 1) }]
}

pub fn curl_between(before: Number, number: Number, after: Number) -> Curl {
  claim if follows(before, number) and follows(number, after) {
    (result == :straight) == (before == after)
  }

  claim if before == count_on(number, -1) and after == count_on(number, 1) { result == :plain }
  claim if before == count_on(number, 1) and after == count_on(number, -1) { result == :mirrored }

  rise = shorter_way(before, number) + shorter_way(number, after)
  if rise > 0 { :plain } else if rise < 0 { :mirrored } else { :straight }
}

pub fn Star.arm_at(self, place: Int) -> Arm? {
  require 0 <= place < @ring.size
  claim (result is not none) == (@ring[place] is 2 | 4 | 6 | 8 | 10 | 12 | 14)
  claim if result is some(arm) {
    arm.number == @ring[place] and arm.curl == curl_at(@ring, place)
  }

  number = @ring[place]
  if not bears_arm(number) { return none }
  before = @ring[(place - 1).floor_mod(@ring.size)]
  Arm { number, curl: curl_between(before, number, @ring[next_place(place, @ring.size)]) }
}

// The arms in clockwise order.
pub fn Star.arms(self) -> List<Arm> {
  claim result.map(arm => arm.number) == @ring.filter(number => number % 2 == 0)
  claim result == arms_of(@ring, @ring.size)

  var arms = List<Arm>()
  for place in 0..@ring.size {
    if @arm_at(place) is some(arm) { arms.push(arm) }
  }

  arms
}

// The same items in the same order round a ring, beginning at another of them.
pub fn turned<T: Copy>(items: [T], start: Int) -> List<T> {
  require 0 <= start <= items.size
  claim result.size == items.size
  claim every i in 0..items.size { identical(result[i], items[(start + i) % items.size]) }

  items[start..] + items[..start]
}

// Whether two stars have the same arms, with the same curls and in the same order, however each of
// them is turned.
pub spec fn are_alike(one: Star, other: Star) -> Bool {
  mine = arms_of(one.ring, one.ring.size)
  theirs = arms_of(other.ring, other.ring.size)
  any start in 0..=mine.size { mine[start..] + mine[..start] == theirs }
}

pub fn Star.looks_like(self, other: Star) -> Bool {
  claim result == are_alike(self, other)

  // A host who has made the very body is never told no, and one who is an arm short never yes.
  claim if @ring == other.ring { result }
  claim if result {
    @ring.count(number => number % 2 == 0) == other.ring.count(number => number % 2 == 0)
  }

  (mine, theirs) = (@arms(), other.arms())
  for start in 0..=mine.size {
    if turned(mine, start) == theirs { return true }
  }

  false
}

// The arms that this star has more of than the other, counting by number and curl.
pub fn Star.arms_beyond(self, other: Star) -> List<Arm> {
  spec mine = arms_of(@ring, @ring.size)
  spec theirs = arms_of(other.ring, other.ring.size)
  claim every kind: Arm {
    result.count(arm => arm == kind)
      == max(mine.count(arm => arm == kind) - theirs.count(arm => arm == kind), 0)
  }

  // A host whose guest matches is never told that an arm is lacking or spare.
  claim if are_alike(self, other) or are_alike(other, self) { result.is_empty() }

  var unmatched = @arms()
  for arm in other.arms() {
    if unmatched.find(arm) is some(at) { _ = unmatched.remove(at) }
  }

  if unmatched.first() is some(arm) {
    proof alike_have_as_many(self, other, arm)
  }

  unmatched
}

proof fn alike_have_as_many(one: Star, other: Star, kind: Arm) {
  claim if are_alike(one, other) or are_alike(other, one) {
    arms_of(one.ring, one.ring.size).count(arm => arm == kind)
      == arms_of(other.ring, other.ring.size).count(arm => arm == kind)
  }
}
