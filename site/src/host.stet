// The state of the pool and of the host's hand, and everything that changes them.
import browser
import ./calendar
import ./chimes
import ./choice
import ./figure { Figure }
import ./hand { Held }
import ./pool { Body, Move, Pool }
import ./regrowth { Regrowth }
import ./shown_move { ShownMove }
import ./stage
import ./timeline { Timeline }

pub var held: Held? = none

// The body in the middle, to which meals and offers go.
pub var chosen = Body.guest

tested claim @pool.has(@chosen)

// The place in the chosen body's ring that the hand points at.
var aim = 0

// This is false while the aim is still where picking something up left it.
pub var has_aimed = false

// While "Set free" has the focus, the page previews that move in place of an offer.
var is_eyeing_nursery = false

// What's drawn in place of a body while a move plays out.
data Healing { body: Body, figure: Figure }

var healing: Healing? = none

// Once the animation is over or cut short, the true body is drawn again.
tested claim @healing is none or show_healing.running

pub fn healing_figure(body: Body) -> Figure? {
  if @healing is some(healing) and healing.body == body { healing.figure } else { none }
}

pub live is_chosen_healing = @healing?.body == @chosen

pub live visit = stage.timeline.visit
pub live pool = @visit.pool
pub live star = @pool.star_of(@chosen)
pub live figure = Figure.of(@star)

pub live planned: Move? = match @held {
  some(:wedge(wedge)) if @is_eyeing_nursery => :release(wedge)
  some(thing) => thing.move_at(@chosen, @aim)
  none => none
}

pub live refusal = if @planned is some(move) { @pool.refusal(move) } else { none }

// A wedge counts as held whichever way up it is.
pub fn is_holding(thing: Held) -> Bool { @held == thing or @held == thing.flipped() }

// A phone has room for the wish, the guest, the buttons and the joins, but only at the page's top.
// If it's too short even there, the masthead gives way.
fn bring_into_view(id: Str) {
  if not Window.matches_media("(max-width: 720px)") { return }
  Window.scroll("html", 0, 0)
  Window.scroll_into_view(id)
}

pub fn pick_up(thing: Held) {
  bring_into_view("healing")
  if is_holding(thing) { return }
  skip_healing()
  @held = thing
  aim_afresh()
}

fn aim_afresh() {
  aim_toward(0.0)
  @has_aimed = false
}

pub fn choose(body: Body) {
  // Choosing isn't a move, and changes no body.
  claim never uses stage.change

  if body != @chosen {
    skip_healing()
    @chosen = body
    aim_afresh()
  }

  // Enter then gives whatever is held.
  if @held is not none { Window.focus("give") }
}

pub fn put_down() {
  @held = none
  @is_eyeing_nursery = false
}

pub fn flip() { @held = @held?.flipped() }

pub fn eye_nursery(is_eyeing: Bool) { @is_eyeing_nursery = is_eyeing }

// Enter presses the button that has the focus, so a pointer takes the focus along with the preview.
// Window.focus would scroll a button that's partly off the screen, and move it from under the
// mouse.
pub fn point_at_nursery(is_pointing: Bool) {
  if is_pointing == @is_eyeing_nursery { return }
  eye_nursery(is_pointing)
  document.get_element_by_id(if is_pointing { "set-free" } else { "give" })
    ?.focus(prevent_scroll: true)
}

pub fn aim_toward(angle: F64) {
  point_at_nursery(false)
  @has_aimed = true
  if @held is some(thing) { @aim = @figure.place_near(angle, thing.span()) }
}

pub fn nudge_aim(steps: Int) {
  @aim = (@aim + steps).floor_mod(@star.size())
  @has_aimed = true
  @is_eyeing_nursery = false
}

pub fn give() {
  if @held is some(thing) { play(thing.move_at(@chosen, @aim)) }
}

pub fn set_free() {
  if @held is some(:wedge(wedge)) { play(:release(wedge)) }
}

// Nothing heals, and there's no honor to record.
pub fn toss() {
  some(:wedge(wedge)) = @held else return
  step(it => it.play(:toss(wedge.slot))) catch _ { panic("a wedge that's held is on the tray") }
  put_down()
}

pub fn show_a_move(shown: ShownMove) {
  prepare_to_rewind()
  step(it => it.show(shown.before + [shown.move]))
  follow_through(Pool.after(shown.before), shown.move)
  bring_into_view("pool")
}

fn step<E>(make_change: fn(edit Timeline) fails E) fails E {
  before = copy @visit
  stage.change(make_change)
  @chosen = choice.after_step(@chosen, before, @visit)
}

// If the body refuses, the host keeps hold of the gift, and `refusal` says why.
fn play(move: Move) {
  before = copy @pool
  step(it => it.play(move)) catch _ { return }
  follow_through(before, move)
}

fn follow_through(before: Pool, move: Move) {
  put_down()
  wound = before.wound(move)
  if move is :feed(body, _, at) | :offer(body, _, at) {
    show_healing(body, Regrowth(before.star_of(body), at, wound, @pool.star_of(body)))
  } else {
    newborn = Body.relative(@pool.relatives.size - 1)
    show_healing(newborn, Regrowth.of_birth(wound.added.size, @pool.star_of(newborn)))
  }

  calendar.record_honor()
}

action show_healing(body: Body, regrowth: Regrowth) {
  restart if running

  // This only draws a move that has already been made.
  claim never uses stage.change

  if Window.matches_media("(prefers-reduced-motion: reduce)") { return }
  @healing = Healing { body, figure: regrowth.figure_at(0.0) }
  start = await Window.next_frame()
  var seconds = 0.0
  while seconds < regrowth.duration() {
    @healing = Healing { body, figure: regrowth.figure_at(seconds) }
    later = (await Window.next_frame() - start) / 1000.0

    // After a long gap between frames, only the newest number rings.
    if regrowth.sprouts().last_where(((_, time)) => seconds < time <= later) is some((number, _)) {
      chimes.ring(number)
    }

    seconds = later
  }

  @healing = none
}

// Nobody has to wait for the animation, since whatever they do next cuts it short.
fn skip_healing() {
  show_healing.stop()
  @healing = none
}

// What's held or healing may not exist in another pool.
fn prepare_to_rewind() {
  put_down()
  skip_healing()
}

pub fn undo() {
  prepare_to_rewind()
  if not stage.timeline.can_undo() { return }
  before = copy @visit
  stage.change(it => it.undo())
  @chosen = choice.after_undo(@chosen, before, @visit)
}

pub fn redo() {
  prepare_to_rewind()
  if stage.timeline.can_redo() { step(it => it.redo()) }
}

pub fn start_over() {
  prepare_to_rewind()
  step(it => it.start_over())
}

pub fn begin(timeline: Timeline) {
  prepare_to_rewind()
  stage.change(it => it = timeline)
  @chosen = :guest
}
