// Plays the page beside a plain model of the README's rules, and reads the screen after each step.
import test_tabs { BrowserTab, css, wait }
import ./clock { Number }
import ./helpers { guest, open_day_off, prompt, tray }
import ./pool { Food }
import ./star { Star }

with test_tabs

type Turn = Int where 0 <= it <= 13
type Slot = Int where 0 <= it <= 5

// `turn` is how far the aim is moved from where it starts.
type Step =
  | feed(food: Food, turn: Turn)
  | offer(slot: Slot, is_flipped: Bool, turn: Turn)
  | set_free(slot: Slot, is_flipped: Bool)
  | undo
  | redo
  | start_over
  | visit_a_ceremony
  | reload

// The model shares no rule with the page, so that one slip can't change both.
type Model {
  ring: List<Int> = [1, 2, 3, 4, 5, 6, 7, 8, 9, 10, 11, 12, 13, 14],
  wedges: List<List<Int>> = [],
  relatives: List<List<Int>> = [],
  moves: Int = 0,
  joins: List<(Int, Int)> = [(12, 3)],
}

type Refused { reason: Text }

fn up(number: Int) -> Int { number % 14 + 1 }

fn down(number: Int) -> Int { (number + 12) % 14 + 1 }

fn grown(from: Int, to: Int) -> List<Int> {
  var rising = List<Int>(), falling = List<Int>(), high = up(from), low = down(from)
  while from != to and high != to and low != to {
    rising.push(high)
    falling.push(low)
    high = up(high)
    low = down(low)
  }

  if high == to { rising } else { falling }
}

fn heal(ring: [Int]) -> List<Int> {
  var whole = List<Int>()
  for i, number in ring { whole += [number] + grown(number, ring[(i + 1) % ring.size]) }
  whole
}

fn Model.feed(edit self, size: Int, at: Int) {
  if @ring.size - size < 2 { fail Refused { reason: "too small" } }
  if @wedges.size == 6 { fail Refused { reason: "tray is full" } }
  ring = @ring[at..] + @ring[..at]
  @wedges.push(ring[..size])
  @joins = [(ring[ring.size - 1], ring[size])]
  @ring = heal(ring[size..])
}

fn Model.take_wedge(edit self, slot: Int, is_flipped: Bool) -> List<Int> {
  wedge = @wedges.remove(slot)
  if is_flipped { wedge.reversed() } else { wedge }
}

fn Model.offer(edit self, wedge: [Int], at: Int) {
  ring = @ring[at..] + @ring[..at]
  @joins = [(ring[ring.size - 1], wedge[0]), (wedge[wedge.size - 1], ring[0])]
  @ring = heal(ring + wedge)
  if @ring.size > 56 { fail Refused { reason: "more than 56" } }
}

fn Model.set_free(edit self, wedge: [Int]) {
  @joins = [(wedge[wedge.size - 1], wedge[0])]
  @relatives.push(heal(wedge))
  if @relatives.size == 5 { _ = @relatives.remove(0) }
}

fn Model.arms(self, curl: Str) -> List<Int> {
  var numbers = List<Int>()
  for i, number in @ring {
    (before, after) = (@ring[(i + @ring.size - 1) % @ring.size], @ring[(i + 1) % @ring.size])
    is_falling = before == up(number) or after == down(number)
    its_curl = if before == after { "straight" } else if is_falling { "mirrored" } else { "plain" }
    if number % 2 == 0 and its_curl == curl { numbers.push(number) }
  }

  numbers
}

fn spelled(numbers: [Int]) -> Text { numbers.map(number => "{number}").join(" ") }

fn expect_shown(tab: BrowserTab, model: Model) {
  expect guest(tab) == spelled(model.ring)
  for curl in ["plain", "mirrored", "straight"] {
    drawn = tab.texts(css(".guest .slice:has(.arm.{curl}) .numeral"))
    expect drawn.join(" ") == spelled(model.arms(curl))
  }

  expect tray(tab) == model.wedges.map(wedge => spelled(wedge)).join(" ")
  expect tab.texts(css(".relative .numeral")).join(" ")
    == model.relatives.map(ring => spelled(ring)).join(" ")
  expect tab.texts(css(".moves")) == [model.moves.with_noun("move", "moves")]
  expect tab.texts(css(".healing h3")) == model.joins.map(((from, to)) => "{from} meets {to}")
  expect tab.texts(css(".healing .outcome")) == model.joins.map(((from, to)) => {
    if grown(from, to).is_empty() { "Nothing grows" } else { "Grows {spelled(grown(from, to))}" }
  })
}

// Returns the place that's aimed at. Where the aim starts is geometry, which figure.tests checks.
fn turn_aim(tab: BrowserTab, model: Model, span: Int, turn: Turn) -> Int {
  for _ in 0..turn { tab.press("right") }
  start = Figure.of(Star(model.ring.map(number => Number(number)))).place_near(0.0, span)
  (start + turn) % model.ring.size
}

fn pick_wedge(tab: BrowserTab, edit model: Model, slot: Slot, is_flipped: Bool) -> List<Int> {
  for _ in 0..=slot { tab.press("w") }
  if is_flipped { tab.press("f") }
  model.take_wedge(slot % model.wedges.size, is_flipped)
}

// Makes a move on the page and in the model, and returns false if there's no move to make.
fn make_move(tab: BrowserTab, edit model: Model, step: Step) -> Bool {
  match step {
    :feed(food, turn) => {
      tab.click(food.label)
      at = turn_aim(tab, model, food.wedge_size, turn)
      tab.press("enter")
      model.feed(food.wedge_size, at)
    }
    :offer(slot, is_flipped, turn) if not model.wedges.is_empty() => {
      wedge = pick_wedge(tab, edit model, slot, is_flipped)
      at = turn_aim(tab, model, 0, turn)
      tab.press("enter")
      model.offer(wedge, at)
    }
    :set_free(slot, is_flipped) if not model.wedges.is_empty() => {
      wedge = pick_wedge(tab, edit model, slot, is_flipped)
      was_warned = tab.count(css(".farewell")) > 0
      relatives = model.relatives.size
      tab.click("Set free")
      model.set_free(wedge)

      // The host is warned exactly when the birth costs another relative.
      expect was_warned == (model.relatives.size == relatives)
    }
    else => return false
  }

  model.moves += 1
  true
}

type Session { models: List<Model> = [Model {}], now: Int = 0, refusals: Set<Text> = Set() }

fn Session.go_on(edit self, take next: Model) {
  @now += 1
  @models.truncate(@now)
  @models.push(next)
}

fn Session.take_step(edit self, tab: BrowserTab, step: Step) {
  var next = copy @models[@now]
  match step {
    :undo => {
      tab.press("control+z")
      @now = max(@now - 1, 0)
    }
    :redo => {
      tab.press("control+shift+z")
      @now = min(@now + 1, @models.size - 1)
    }
    :start_over => if next.moves > 0 {
      tab.click("Start over")
      @go_on(Model {})
    }
    :visit_a_ceremony => {
      tab.click("The Keepsake")
      for key in ["3", "enter"] { tab.press(key) }
      tab.click("Day off")
    }
    :reload => {
      tab.reload()
      tab.set_frame_rate(1)
      tab.click("Day off")

      // The body comes back, and Undo still goes through the moves that made it.
      @models = @models[@now - next.moves..=@now]
      @now = next.moves
    }
    else => {
      is_made = make_move(tab, edit next, step) catch refused {
        expect prompt(tab).contains(refused.reason)
        tab.press("escape")
        @refusals.add(refused.reason)
        false
      }

      if is_made { @go_on(next) }
    }
  }
}

fn play_through(steps: [Step]) -> Session {
  tab = open_day_off()
  tab.set_frame_rate(1)
  var session = Session {}
  for step in steps {
    session.take_step(tab, step)

    // The wait would show a change that the step had only set off for later.
    wait(2h)
    expect_shown(tab, session.models[session.now])
    expect tab.is_disabled("Undo") == (session.now == 0)
    expect tab.is_disabled("Redo") == (session.now == session.models.size - 1)
  }

  session
}

type FewSteps = List<Step> where it.size <= 8

test "the page agrees with a plain model" (steps: FewSteps) {
  set_time_limit(120s)
  _ = play_through(steps)
}

test "it still agrees through a long visit, which reaches every limit" {
  set_time_limit(120s)
  var steps: List<Step> = [:feed(:fish, 0), :feed(:fish, 0), :feed(:roe, 0), :start_over]

  // The tray is filled, and five of its wedges become relatives.
  for i in 0..7 { steps.push(:feed(Food.all[i % 5], i)) }
  for i in 0..5 { steps.push(:set_free(i, i % 2 == 1)) }
  steps += [:undo, :undo, :undo, :visit_a_ceremony, :redo, :redo, :redo, :feed(:fish, 1)]

  // Wedges are offered far from home until the guest is too large for more.
  for i in 0..8 { steps += [:offer(i % 2, i % 3 == 0, 6), :feed(:snail, 0)] }
  steps += [:start_over, :undo, :undo, :feed(:conch, 2), :redo, :reload, :undo, :redo]

  session = play_through(steps)
  expect session.refusals.size == 3
  expect session.models[session.now].moves > 24 and session.models[session.now].relatives.size == 4
}
