// The numbers that run round a star's body, and the rule for what grows between two that touch.

// The clock has two numbers for each of the seven arms: the arm's own, and the web beside it.
pub const clock_size = 14

pub type Number = Int where 1 <= it <= clock_size

// The number that lies some steps up the clock, or down it if `steps` is negative.
pub fn count_on(from: Number, steps: Int) -> Number {
  claim (from + steps - result).floor_mod(clock_size) == 0

  (from - 1 + steps.floor_mod(clock_size)) % clock_size + 1
}

// Whether two numbers follow smoothly, which they do if they're alike or side by side on the clock.
pub fn follows(a: Number, b: Number) -> Bool {
  claim result == (b == a or b == count_on(a, 1) or b == count_on(a, -1))

  (a - b).abs() <= 1 or (a - b).abs() == clock_size - 1
}

pub spec fn is_smooth(run: [Number]) -> Bool {
  every i in 1..run.size { follows(run[i - 1], run[i]) }
}

// How many steps apart two numbers are, whichever way is shorter.
pub spec fn distance(a: Number, b: Number) -> Int { min((a - b).abs(), clock_size - (a - b).abs()) }

pub fn is_tie(a: Number, b: Number) -> Bool {
  claim result == (count_on(a, 7) == b and count_on(a, -7) == b)

  (a - b).abs() == clock_size / 2
}

// The steps from one number to another by the shorter way, which are negative if that way counts
// down. In a tie, it counts up.
pub fn shorter_way(from: Number, to: Number) -> Int {
  claim count_on(from, result) == to
  claim result.abs() == distance(from, to)
  claim if is_tie(from, to) { result > 0 }

  steps_up = (to - from).floor_mod(clock_size)
  if steps_up <= clock_size / 2 { steps_up } else { steps_up - clock_size }
}

// The numbers that grow where `from` touches `to`, in order.
pub fn missing_between(from: Number, to: Number) -> List<Number> {
  claim result.is_empty() == follows(from, to)
  claim is_smooth([from] + result + [to])
  claim result.size == max(distance(from, to) - 1, 0)
  claim if is_tie(from, to) {
    every i in 0..result.size { result[i] == count_on(from, i + 1) }
  }

  way = shorter_way(from, to)
  direction = if way < 0 { -1 } else { 1 }
  List.filled_by(max(way.abs() - 1, 0), i => count_on(from, direction * (i + 1)))
}

// No smooth run joins two numbers with fewer numbers between them than healing grows.
pub proof fn no_way_is_shorter(run: [Number]) {
  require run.size >= 2 and is_smooth(run)
  claim run.size - 2 >= missing_between(run[0], run[run.size - 1]).size

  // Each smooth step goes at most one place round the clock, so a short run can't get far.
  ends_are_near(run)
}

proof fn ends_are_near(run: [Number]) {
  require run.size >= 1 and is_smooth(run)
  claim distance(run[0], run[run.size - 1]) <= run.size - 1

  if run.size > 1 { ends_are_near(run[..run.size - 1]) }
}
