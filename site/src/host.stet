// The state of the pool and of the host's hand, and everything that changes them.
import ./animation
import ./calendar
import ./choice
import ./figure { Figure }
import ./focus
import ./hand { Held }
import ./pool { Body, Move, Pool }
import ./regrowth { Regrowth }
import ./screen
import ./shown_move { ShownMove }
import ./stage
import ./timeline { Timeline }

pub var held: Held? = none

// The body in the middle, to which meals and offers go.
pub var chosen = Body.guest

tested claim @pool.has(@chosen)

// The place in the chosen body's ring that the hand points at.
var aim = 0

// This is false while the aim is still where picking something up left it.
pub var has_aimed = false

pub live visit = stage.timeline.visit
pub live pool = @visit.pool
pub live star = @pool.star_of(@chosen)
pub live figure = Figure.of(@star)

pub live planned: Move? = match @held {
  some(:wedge(wedge)) if focus.previewed == :set_free => :release(wedge)
  some(thing) => thing.move_at(@chosen, @aim)
  none => none
}

pub live refusal = if @planned is some(move) { @pool.refusal(move) } else { none }

// A wedge counts as held whichever way up it is.
pub fn is_holding(thing: Held) -> Bool { @held == thing or @held == thing.flipped() }

pub fn pick_up(thing: Held) {
  screen.bring_into_view("healing")
  if is_holding(thing) { return }
  animation.cut_short()
  @held = thing
  aim_afresh()
}

fn aim_afresh() {
  aim_toward(0.0)
  @has_aimed = false
}

pub fn choose(body: Body) {
  // Choosing isn't a move, and changes no body.
  claim never uses stage.change

  if body != @chosen {
    animation.cut_short()
    @chosen = body
    aim_afresh()
  }

  focus.move_to_give()
}

pub fn put_down() {
  @held = none
  focus.preview(:give)
}

pub fn flip() { @held = @held?.flipped() }

pub fn aim_toward(angle: F64) {
  focus.preview_and_focus(:give)
  @has_aimed = true
  if @held is some(thing) { @aim = @figure.place_near(angle, thing.span()) }
}

pub fn nudge_aim(steps: Int) {
  @aim = (@aim + steps).floor_mod(@star.size())
  @has_aimed = true
  focus.preview(:give)
}

pub fn give() {
  if @held is some(thing) { play(thing.move_at(@chosen, @aim)) }
}

pub fn set_free() {
  if @held is some(:wedge(wedge)) { play(:release(wedge)) }
}

// Nothing heals, and there's no honor to record.
pub fn toss() {
  some(:wedge(wedge)) = @held else return
  step(it => it.play(:toss(wedge.slot))) catch _ { panic("a wedge that's held is on the tray") }
  put_down()
}

pub fn show_a_move(shown: ShownMove) {
  prepare_to_rewind()
  step(it => it.show(shown.before + [shown.move]))
  follow_through(Pool.after(shown.before), shown.move)
  screen.bring_into_view("pool")
}

fn step<E>(make_change: fn(edit Timeline) fails E) fails E {
  before = copy @visit
  stage.change(make_change)
  @chosen = choice.after_step(@chosen, before, @visit)
}

// If the body refuses, the host keeps hold of the gift, and `refusal` says why.
fn play(move: Move) {
  before = copy @pool
  step(it => it.play(move)) catch _ { return }
  follow_through(before, move)
}

fn follow_through(before: Pool, move: Move) {
  put_down()
  wound = before.wound(move)
  if move is :feed(body, _, at) | :offer(body, _, at) {
    animation.play(body, Regrowth(before.star_of(body), at, wound, @pool.star_of(body)))
  } else {
    newborn = Body.relative(@pool.relatives.size - 1)
    animation.play(newborn, Regrowth.of_birth(wound.added.size, @pool.star_of(newborn)))
  }

  calendar.record_honor()
}

// What's held or healing may not exist in another pool.
fn prepare_to_rewind() {
  put_down()
  animation.cut_short()
}

pub fn undo() {
  prepare_to_rewind()
  if not stage.timeline.can_undo() { return }
  before = copy @visit
  stage.change(it => it.undo())
  @chosen = choice.after_undo(@chosen, before, @visit)
}

pub fn redo() {
  prepare_to_rewind()
  if stage.timeline.can_redo() { step(it => it.redo()) }
}

pub fn start_over() {
  prepare_to_rewind()
  step(it => it.start_over())
}

pub fn begin(timeline: Timeline) {
  prepare_to_rewind()
  stage.change(it => it = timeline)
  @chosen = :guest
}
