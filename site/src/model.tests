// Plays the page beside a plain model of the README's rules, and reads the screen after each step.
import test_tabs { BrowserTab, css, wait }
import ./helpers { corner, corners, middle, open_day_off, prompt, tray }
import ./clock { Number }
import ./figure { Figure }
import ./pool { Food }
import ./star { Star }

with test_tabs

type Turn = Int where 0 <= it <= 13
type Slot = Int where 0 <= it <= 5
type Corner = Int where 0 <= it <= 3

// `turn` is how far the aim is moved from where it starts.
type Step =
  | feed(food: Food, turn: Turn)
  | offer(slot: Slot, is_flipped: Bool, turn: Turn)
  | set_free(slot: Slot, is_flipped: Bool)
  | toss(slot: Slot, is_flipped: Bool)
  | next_body
  | click_corner(Corner)
  | undo
  | redo
  | start_over
  | visit_a_ceremony
  | reload

// The model shares no rule with the page, so that one slip can't change both.
type Model {
  // The guest is born at 0, and each relative at the count of moves that it took.
  rings: Map<Int, List<Int>> = Map.of([0], birth => (birth, List.filled_by(14, i => i + 1))),
  wedges: List<List<Int>> = [],
  moves: Int = 0,
  tosses: Int = 0,
  last_given_to: Int? = none,
  joins: List<(Int, Int)> = [(12, 3)],
}

type Refused { reason: Text }

fn up(number: Int) -> Int { number % 14 + 1 }

fn down(number: Int) -> Int { (number + 12) % 14 + 1 }

fn grown(from: Int, to: Int) -> List<Int> {
  var rising = List<Int>(), falling = List<Int>(), high = up(from), low = down(from)
  while from != to and high != to and low != to {
    rising.push(high)
    falling.push(low)
    high = up(high)
    low = down(low)
  }

  if high == to { rising } else { falling }
}

fn heal(ring: [Int]) -> List<Int> {
  var whole = List<Int>()
  for i, number in ring { whole += [number] + grown(number, ring[(i + 1) % ring.size]) }
  whole
}

// The guest's birth comes first, and then the relatives' from the eldest.
fn Model.births(self) -> List<Int> { @rings.keys().sorted() }

fn Model.ring(self, birth: Int) -> List<Int> { @rings.get(birth) else panic("it has gone") }

fn Model.feed(edit self, birth: Int, size: Int, at: Int) {
  if @ring(birth).size - size < 2 { fail Refused { reason: "too small" } }
  if @wedges.size == 6 { fail Refused { reason: "tray is full" } }
  ring = @ring(birth)[at..] + @ring(birth)[..at]
  @wedges.push(ring[..size])
  @joins = [(ring[ring.size - 1], ring[size])]
  @rings[birth] = heal(ring[size..])
  @last_given_to = birth
}

fn Model.take_wedge(edit self, slot: Int, is_flipped: Bool) -> List<Int> {
  wedge = @wedges.remove(slot)
  if is_flipped { wedge.reversed() } else { wedge }
}

fn Model.offer(edit self, birth: Int, wedge: [Int], at: Int) {
  ring = @ring(birth)[at..] + @ring(birth)[..at]
  @joins = [(ring[ring.size - 1], wedge[0]), (wedge[wedge.size - 1], ring[0])]
  @rings[birth] = heal(ring + wedge)
  @last_given_to = birth
  if @ring(birth).size > 56 { fail Refused { reason: "more than 56" } }
}

fn Model.set_free(edit self, wedge: [Int]) {
  @joins = [(wedge[wedge.size - 1], wedge[0])]
  @rings[@moves + 1] = heal(wedge)
  @last_given_to = none
  if @rings.size == 6 { _ = @rings.swap_remove(@births()[1]) }
}

// The births of the bodies in the corners.
fn Model.waiting(self, chosen: Int) -> List<Int> {
  @births()[1..].map(birth => if birth == chosen { 0 } else { birth })
}

fn arms(ring: [Int], curl: Str) -> List<Int> {
  var numbers = List<Int>()
  for i, number in ring {
    (before, after) = (ring[(i + ring.size - 1) % ring.size], ring[(i + 1) % ring.size])
    is_falling = before == up(number) or after == down(number)
    its_curl = if before == after { "straight" } else if is_falling { "mirrored" } else { "plain" }
    if number % 2 == 0 and its_curl == curl { numbers.push(number) }
  }

  numbers
}

fn spelled(numbers: [Int]) -> Text { numbers.map(number => "{number}").join(" ") }

fn expect_shown(tab: BrowserTab, model: Model, chosen: Int) {
  ring = model.ring(chosen)
  expect middle(tab) == "{if chosen == 0 { "guest" } else { "relative" }} {spelled(ring)}"
  for curl in ["plain", "mirrored", "straight"] {
    drawn = tab.texts(css(".middle .slice:has(.arm.{curl}) .numeral"))
    expect drawn.join(" ") == spelled(arms(ring, curl))
  }

  expect tray(tab) == model.wedges.map(wedge => spelled(wedge)).join(" ")
  expect corners(tab) == model.waiting(chosen).map(birth => spelled(model.ring(birth)))
  expect tab.texts(css(".moves")) == [model.moves.with_noun("move", "moves")]
  expect tab.texts(css(".healing h3")) == model.joins.map(((from, to)) => "{from} meets {to}")
  expect tab.texts(css(".healing .outcome")) == model.joins.map(((from, to)) => {
    if grown(from, to).is_empty() { "Nothing grows" } else { "Grows {spelled(grown(from, to))}" }
  })
}

// Returns the place that's aimed at. Where the aim starts is geometry, which figure.tests checks.
fn turn_aim(tab: BrowserTab, ring: [Int], span: Int, turn: Turn) -> Int {
  for _ in 0..turn { tab.press("right") }
  start = Figure.of(Star(ring.map(number => Number(number)))).place_near(0.0, span)
  (start + turn) % ring.size
}

fn pick_wedge(tab: BrowserTab, edit model: Model, slot: Slot, is_flipped: Bool) -> List<Int> {
  for _ in 0..=slot { tab.press("w") }
  if is_flipped { tab.press("f") }
  model.take_wedge(slot % model.wedges.size, is_flipped)
}

// Makes a move on the page and in the model, and returns false if there's no move to make.
fn make_move(tab: BrowserTab, edit model: Model, chosen: Int, step: Step) -> Bool {
  match step {
    :feed(food, turn) => {
      tab.click(food.label)
      at = turn_aim(tab, model.ring(chosen), food.wedge_size, turn)
      tab.press("enter")
      model.feed(chosen, food.wedge_size, at)
    }
    :offer(slot, is_flipped, turn) if not model.wedges.is_empty() => {
      wedge = pick_wedge(tab, edit model, slot, is_flipped)
      at = turn_aim(tab, model.ring(chosen), 0, turn)
      tab.press("enter")
      model.offer(chosen, wedge, at)
    }
    :set_free(slot, is_flipped) if not model.wedges.is_empty() => {
      wedge = pick_wedge(tab, edit model, slot, is_flipped)
      was_warned = tab.count(css(".farewell")) > 0
      bodies = model.rings.size
      tab.click("Set free")
      model.set_free(wedge)

      // The host is warned exactly when the birth costs another relative.
      expect was_warned == (model.rings.size == bodies)
    }
    else => return false
  }

  model.moves += 1
  true
}

type Session {
  models: List<Model> = [Model {}],
  now: Int = 0,
  chosen: Int = 0,
  refusals: Set<Text> = Set(),
}

fn Session.go_on(edit self, take next: Model) {
  @now += 1
  @models.truncate(@now)
  @models.push(next)
}

fn Session.take_step(edit self, tab: BrowserTab, step: Step) {
  var next = copy @models[@now]
  match step {
    :next_body => {
      tab.press("b")
      @chosen = next.births().first_where(birth => birth > @chosen) else 0
    }
    :click_corner(index) => if next.waiting(@chosen).get(index) is some(birth) {
      tab.click(corner(index + 1))
      @chosen = birth
    }
    :toss(slot, is_flipped) => if not next.wedges.is_empty() {
      _ = pick_wedge(tab, edit next, slot, is_flipped)
      tab.press("t")
      @go_on(Model { ..next, tosses: next.tosses + 1, last_given_to: none })
    }
    :undo => {
      tab.press("control+z")
      @chosen = next.last_given_to else @chosen
      @now = max(@now - 1, 0)
    }
    :redo => {
      tab.press("control+shift+z")
      @chosen = @models.get(@now + 1)?.last_given_to else @chosen
      @now = min(@now + 1, @models.size - 1)
    }
    :start_over => if next.moves > 0 {
      tab.click("Start over")
      @go_on(Model {})
    }
    :visit_a_ceremony => {
      tab.click("The Keepsake")
      for key in ["3", "enter"] { tab.press(key) }
      tab.click("Day off")
      @chosen = 0
    }
    :reload => {
      tab.reload()
      tab.set_frame_rate(1)
      tab.click("Day off")

      // The body comes back, and Undo still goes through the moves and tosses that made it.
      @models = @models[@now - next.moves - next.tosses..=@now]
      @now = next.moves + next.tosses
      @chosen = 0
    }
    else => {
      is_made = make_move(tab, edit next, @chosen, step) catch refused {
        expect prompt(tab).contains(refused.reason)
        tab.press("escape")
        @refusals.add(refused.reason)
        false
      }

      if is_made { @go_on(next) }
    }
  }

  if not @models[@now].rings.has(@chosen) { @chosen = 0 }
}

// The day off opens with a relative from each of `foods`, which is quicker than playing for them.
fn play_through(steps: [Step], foods: [Food] = []) -> Session {
  tab = open_day_off(foods.map(food => "{food.name}.0-free.0").join("-"))
  tab.set_frame_rate(1)
  var session = Session {}, model = Model {}
  for food in foods {
    model.feed(0, food.wedge_size, 0)
    model.moves += 1
    session.go_on(model)
    model.set_free(model.take_wedge(0, false))
    model.moves += 1
    session.go_on(model)
  }

  for step in steps {
    session.take_step(tab, step)

    // The wait would show a change that the step had only set off for later.
    wait(2h)
    expect_shown(tab, session.models[session.now], session.chosen)
    expect tab.is_disabled("Undo") == (session.now == 0)
    expect tab.is_disabled("Redo") == (session.now == session.models.size - 1)
  }

  session
}

type FewSteps = List<Step> where it.size <= 8

test "the page agrees with a plain model" (steps: FewSteps) {
  set_time_limit(120s)
  _ = play_through(steps)
}

const family: List<Food> = [:roe, :conch, :snail, :worm]

type FewerSteps = List<Step> where it.size <= 5

test "it agrees with a full nursery and a relative in the middle" (
  first: Corner,
  steps: FewerSteps,
) {
  set_time_limit(120s)
  _ = play_through([Step.feed(:shrimp, 0), :click_corner(first)] + steps, foods: family)
}

test "it agrees while wedges pass from the guest to a relative, which reaches every limit" {
  set_time_limit(120s)
  var steps: List<Step> = [:click_corner(0), :feed(:roe, 0), :click_corner(0)]
  for i in 0..6 {
    steps += [:feed(:snail, 9), :click_corner(1), :offer(0, i == 0, 0), :click_corner(1)]
  }

  steps += [Step.click_corner(1)] + List.filled(7, Step.feed(:roe, 1))
  expect play_through(steps, foods: family).refusals.size == 3
}

test "it agrees on the body in the middle while the elders leave and come back" {
  set_time_limit(120s)
  var steps: List<Step> = [:click_corner(1), :feed(:roe, 2), :feed(:snail, 5), :feed(:roe, 0)]
  for _ in 0..2 { steps += [:set_free(0, true), :undo, :redo] }
  steps += [:click_corner(3), :offer(0, false, 1), :next_body, :redo, :undo, :undo, :undo, :undo]
  _ = play_through(steps + [:start_over, :undo, :click_corner(2), :reload, :undo], foods: family)
}

test "it agrees while a full tray is tossed away, undone and reloaded, with a relative in the middle" {
  set_time_limit(120s)
  var steps = List.filled_by(7, i => Step.feed(Food.all[i % 3], i))
  steps += [:click_corner(1), :toss(5, true), :feed(:roe, 0), :toss(0, false), :toss(2, true)]
  steps += [:next_body, :undo, :redo, :set_free(1, false), :toss(1, false), :start_over, :undo]
  steps += [:reload, :click_corner(3), :undo, :undo, :undo, :undo, :undo, :redo, :redo]
  expect play_through(steps, foods: family).refusals.has("tray is full")
}

test "it still agrees through a long visit, which reaches every limit" {
  set_time_limit(120s)
  var steps: List<Step> = [:feed(:fish, 0), :feed(:fish, 0), :feed(:roe, 0), :start_over]

  // The tray is filled, and five of its wedges become relatives.
  for i in 0..7 { steps.push(:feed(Food.all[i % 5], i)) }
  for i in 0..5 { steps.push(:set_free(i, i % 2 == 1)) }
  steps += [:undo, :undo, :undo, :visit_a_ceremony, :redo, :redo, :redo, :feed(:fish, 1)]

  // Wedges are offered far from home until the guest is too large for more.
  for i in 0..8 { steps += [:offer(i % 2, i % 3 == 0, 6), :feed(:snail, 0)] }
  steps += [:start_over, :undo, :undo, :feed(:conch, 2), :redo, :reload, :undo, :redo]

  session = play_through(steps)
  expect session.refusals.size == 3
  expect session.models[session.now].moves > 24 and session.models[session.now].rings.size == 5
}
