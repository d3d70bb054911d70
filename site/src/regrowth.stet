// A move in slow motion. The pool has already changed, and this only decides what's drawn
// meanwhile.
import ./clock { Number, clock_size, missing_between }
import ./figure { Figure, Slice, turn_between }
import ./pool { Wound }
import ./shapes { polar }
import ./star { Star, turned }

// These times are in seconds. The wound closes first, and then the numbers grow one after another.
const closing_time = 1.0
const number_interval = 0.16
const arm_growing_time = 0.7

type Fate = stays(old_bend: F64) | leaves | arrives | grows(start: F64)

type Piece { slice: Slice, fate: Fate }

pub type Regrowth {
  pieces: List<Piece>,

  // The part that's kept turns as one, from where it was to where it will rest.
  kept_size: Int,
  first_angle: F64,
  last_angle: F64,

  // How much of a turn the pieces take up at first.
  first_sweep: F64 = 360.0,
}

// `at` is the place in `before` where the move was made.
pub fn Regrowth.new(before: Star, at: Int, wound: Wound, after: Star) -> Regrowth {
  (old_figure, new_figure) = (Figure.of(before), Figure.of(after))
  old_slices = turned(old_figure.slices, at)
  (shed_size, kept_size) = (wound.shed.size, wound.kept.size)
  (from, to) = wound.joins()[0]
  wedge_start = kept_size + missing_between(from, to).size

  var pieces = List<Piece>(), start = closing_time
  for place, slice in new_figure.slices {
    if place < kept_size {
      pieces.push(Piece { slice, fate: :stays(old_slices[shed_size + place].bend) })
    } else if wedge_start <= place < wedge_start + wound.added.size {
      pieces.push(Piece { slice, fate: :arrives })
    } else {
      pieces.push(Piece { slice, fate: :grows(start) })
      start += number_interval
    }
  }

  for slice in old_slices[..shed_size] { pieces.push(Piece { slice, fate: :leaves }) }
  Regrowth {
    pieces,
    kept_size,
    first_angle: old_figure.middle_of((at + shed_size) % before.size(), kept_size),
    last_angle: new_figure.middle_of(0, kept_size),
  }
}

// A wedge that's set free starts as wide as it was in the ambassador, and bends round until its
// ends touch.
pub fn Regrowth.of_birth(wedge_size: Int, newborn: Star) -> Regrowth {
  figure = Figure.of(newborn)
  pieces = List.filled_by(newborn.size(), place => {
    slice = figure.slices[place]
    start = closing_time + F64(place - wedge_size) * number_interval
    Piece { slice, fate: if place < wedge_size { :stays(slice.bend) } else { :grows(start) } }
  })

  angle = figure.middle_of(0, wedge_size)
  Regrowth {
    pieces,
    kept_size: wedge_size,
    first_angle: angle,
    last_angle: angle,
    first_sweep: 360.0 * F64(wedge_size) / F64(clock_size),
  }
}

// Each new number, with the time at which it begins to grow.
pub fn Regrowth.sprouts(self) -> List<(Number, F64)> {
  @pieces.filter_map(piece => if piece.fate is :grows(start) {
    (piece.slice.number, start)
  } else {
    none
  })
}

pub fn Regrowth.duration(self) -> F64 {
  if @sprouts().last() is some((_, start)) { start + arm_growing_time } else { closing_time }
}

pub fn Regrowth.figure_at(self, time: F64) -> Figure {
  angle = @first_angle + turn_between(@first_angle, @last_angle) * eased(time, 0.0, @duration())
  slices = @pieces.map(piece => piece.slice_at(time, wound_angle: angle + 180.0))
  sweep = @first_sweep + (360.0 - @first_sweep) * eased(time, 0.35, closing_time - 0.05)
  Figure(slices, angle - Figure(slices, 0.0, sweep: sweep).middle_of(0, @kept_size), sweep: sweep)
}

fn Piece.slice_at(self, time: F64, wound_angle: F64) -> Slice {
  match @fate {
    :stays(old_bend) => {
      Slice { ..@slice, bend: old_bend + (@slice.bend - old_bend) * eased(time, 0.4, closing_time) }
    }
    :leaves => Slice {
      ..@slice,
      drift: polar(170.0 * eased(time, 0.0, 0.7), wound_angle),
      opacity: 1.0 - eased(time, 0.3, 0.6),
      presence: 1.0 - eased(time, 0.45, closing_time - 0.1),
    }
    :arrives => Slice {
      ..@slice,
      drift: polar(150.0 * (1.0 - eased(time, 0.2, closing_time - 0.2)), wound_angle),
      opacity: eased(time, 0.0, 0.3),
      presence: eased(time, 0.0, 0.5),
    }
    :grows(start) => Slice {
      ..@slice,
      opacity: eased(time, start, start + 0.1),
      presence: eased(time, start, start + 0.35),
      growth: eased(time, start + 0.05, start + arm_growing_time),
    }
  }
}

// Goes gently from 0 at one time to 1 at another.
fn eased(time: F64, from: F64, to: F64) -> F64 {
  share = ((time - from) / (to - from)).clamp(0.0, 1.0)
  share * share * (3.0 - 2.0 * share)
}
