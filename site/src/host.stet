// What the host does to the pool, and all that follows from each deed.
import ./animation
import ./calendar
import ./chosen
import ./focus
import ./hand
import ./pool { Body, Move, Pool }
import ./regrowth { Regrowth }
import ./screen
import ./shown_move { ShownMove }
import ./stage
import ./timeline { Timeline }

pub fn begin(timeline: Timeline) {
  drop_everything()
  stage.change(it => it = timeline)
  chosen.bring(:guest)
}

pub fn choose(body: Body) {
  // Choosing isn't a move, and changes no body.
  claim never uses stage.change

  if body != chosen.body {
    animation.cut_short()
    chosen.bring(body)
    hand.aim_afresh()
  }

  focus.move_to_give()
}

pub fn give() {
  if hand.gift() is some(move) { play(move) }
}

pub fn set_free() {
  if hand.held is some(:wedge(wedge)) { play(:release(wedge)) }
}

// Nothing heals, and there's no honor to record.
pub fn toss() {
  some(:wedge(wedge)) = hand.held else return
  step(it => it.play(:toss(wedge.slot))) catch _ { panic("a wedge that's held is on the tray") }
  hand.put_down()
}

pub fn show_a_move(shown: ShownMove) {
  drop_everything()
  step(it => it.show(shown.before + [shown.move]))
  follow_through(Pool.after(shown.before), shown.move)
  screen.bring_into_view("pool")
}

// This comes before any jump to another pool, in which what's held or healing may not exist.
pub fn drop_everything() {
  hand.put_down()
  animation.cut_short()
}

// Takes the attempt a step forward, and the body in the middle with it.
pub fn step<E>(make_change: fn(edit Timeline) fails E) fails E {
  before = copy stage.visit
  stage.change(make_change)
  chosen.follow_step(before)
}

// If the body refuses, the host keeps hold of the gift, and `hand.refusal` says why.
fn play(move: Move) {
  before = copy stage.pool
  step(it => it.play(move)) catch _ { return }
  follow_through(before, move)
}

fn follow_through(before: Pool, move: Move) {
  hand.put_down()
  wound = before.wound(move)
  if move is :feed(body, _, at) | :offer(body, _, at) {
    animation.play(body, Regrowth(before.star_of(body), at, wound, stage.pool.star_of(body)))
  } else {
    newborn = Body.relative(stage.pool.relatives.size - 1)
    animation.play(newborn, Regrowth.of_birth(wound.added.size, stage.pool.star_of(newborn)))
  }

  calendar.record_honor()
}
