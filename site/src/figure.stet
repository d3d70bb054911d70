// Where each number of a star goes in its picture. Angles are in degrees, clockwise from the top.
import ./clock { Number, clock_size }
import ./shapes { Point }
import ./star { Curl, Star, bears_arm, curl_at, turned }

// One number's share of the body. `curl` is none unless it has an arm.
pub data Slice {
  number: Number,
  curl: Curl?,
  bend: F64,  // This goes from -1 for a mirrored arm to 1 for a plain one.
  from: F64 = 0.0,
  to: F64 = 0.0,
  is_loose: Bool = false,

  // The rest change only while the star heals.
  presence: F64 = 1.0,  // This is how much of its full width the slice takes up.
  growth: F64 = 1.0,    // This is how much of its full length the arm has.
  opacity: F64 = 1.0,
  drift: Point = Point {},
}

pub fn Slice.middle(self) -> F64 { (@from + @to) / 2.0 }

pub fn Slice.width(self) -> F64 { @to - @from }

// An arm needs more room than the web between two arms.
fn Slice.weight(self) -> F64 {
  @presence * if bears_arm(@number) { 1.3 } else { 0.7 }
}

pub table bend_of(curl: Curl?) -> F64 {
  some(:plain)    => 1.0
  some(:mirrored) => -1.0
  else            => 0.0
}

pub data Figure { slices: List<Slice>, radius: F64, largest_numeral: F64 = 26.0 }

spec fn is_same_flesh(one: Slice, other: Slice) -> Bool {
  one.number == other.number and one.curl == other.curl and identical(one.bend, other.bend)
}

// Shares a turn among the slices, with the first one beginning at `start`. It's a full turn, except
// in a wedge that hasn't closed yet.
pub fn Figure.new(take slices: List<Slice>, start: F64, sweep: F64 = 360.0) -> Figure {
  claim result.slices.size == slices.size
  claim every i in 0..slices.size { is_same_flesh(result.slices[i], slices[i]) }

  total = slices.sum(slice => slice.weight())
  var angle = start
  for edit slice in slices {
    slice.from = angle
    angle += sweep * slice.weight() / total
    slice.to = angle
  }

  Figure { slices, radius: 70.0 + 78.0 * (total / F64(clock_size)).sqrt() }
}

// A star at rest, with a slice for each place in its ring.
pub fn Figure.of(star: Star) -> Figure {
  claim result.slices.size == star.ring.size
  claim every place, slice in result.slices {
    slice.number == star.ring[place]
      and slice.curl == if slice.number % 2 == 0 { some(curl_at(star.ring, place)) } else { none }
  }

  // An arm's outline is drawn from its bend, so that has to agree with its curl.
  claim every slice in result.slices {
    match slice.curl {
      some(:plain) => slice.bend > 0.0
      some(:mirrored) => slice.bend < 0.0
      else => slice.bend == 0.0
    }
  }

  slices = List.filled_by(star.size(), place => {
    curl = star.arm_at(place)?.curl
    Slice { number: star.ring[place], curl, bend: bend_of(curl) }
  })

  Figure(slices, -Figure(slices, 0.0).slices[top_place(star)].middle())
}

// A stouter star, whose numbers can still be read when it's drawn small.
pub fn Figure.miniature(self) -> Figure {
  claim identical(result.slices, @slices)

  Figure { ..self, radius: 85.0 + @radius * 0.68, largest_numeral: 50.0 }
}

// The place that's drawn at the top, which is a 14 if there is one, as on a clock. It depends only
// on the order of the numbers, so a guest that has its wish stands just as the portrait does.
pub fn top_place(star: Star) -> Int {
  ranks = star.ring.map(number => number % clock_size)
  var top = 0
  for place in 1..ranks.size {
    if turned(ranks, place) < turned(ranks, top) { top = place }
  }

  top
}

pub fn Figure.arm_length(self) -> F64 { min(378.0 - @radius, 85.0 + @radius) }

// How far from the middle the tips of the arms reach.
pub fn Figure.reach(self) -> F64 { @radius + @arm_length() }

pub fn Figure.numeral_size(self) -> F64 {
  count = @slices.sum(slice => slice.presence)
  min(@largest_numeral, @radius * 3.0 / count)
}

// This is for a crowded star, and for any star on a phone, which draws it at under half size.
pub fn Figure.large_numeral_size(self, is_web: Bool) -> F64 {
  max(@numeral_size() * if is_web { 1.0 } else { 1.25 }, 26.0)
}

// Whether large numerals are wider than their slices.
pub fn Figure.is_crowded(self) -> Bool { @slices.count(slice => slice.presence > 0.5) > 22 }

// Crowded numerals take turns in an outer ring, which is 0, and an inner one. If there's one over,
// it has a third.
pub fn Figure.numeral_ring(self, place: Int) -> Int {
  if not @is_crowded() { return 0 }
  if place % 2 == 0 and place == @slices.size - 1 { 2 } else { (place + @slices[0].number) % 2 }
}

// The angle halfway along `span` slices. With a span of 0, it's the seam just before `start`.
pub fn Figure.middle_of(self, start: Int, span: Int) -> F64 {
  covered = turned(@slices, start)[..min(span, @slices.size)].sum(slice => slice.width())
  @slices[start].from + covered / 2.0
}

// Where a span of slices has to start for its middle to be nearest an angle.
pub fn Figure.place_near(self, angle: F64, span: Int) -> Int {
  misses = List.filled_by(@slices.size, start => turn_between(@middle_of(start, span), angle).abs())
  var best = 0
  for start, miss in misses {
    if miss < misses[best] { best = start }
  }

  best
}

// The smaller turn from one angle to another, which is positive if it's clockwise.
pub fn turn_between(from: F64, to: F64) -> F64 { (to - from + 180.0).floor_mod(360.0) - 180.0 }

// Marks the slices that a meal would loosen.
pub fn Figure.loosened(self, start: Int, span: Int) -> Figure {
  claim result.slices.size == @slices.size
  claim every i in 0..@slices.size { is_same_flesh(result.slices[i], @slices[i]) }

  var marked = self
  for i in 0..min(span, @slices.size) { marked.slices[(start + i) % @slices.size].is_loose = true }
  marked
}
