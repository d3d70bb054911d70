// What the host is holding, and where it's aimed.
import ./animation
import ./chosen
import ./focus
import ./held { Held }
import ./pool { Move }
import ./screen
import ./stage

pub var held: Held? = none

// The place in the chosen body's ring that the hand points at.
var aim = 0

// This is false while the aim is still where picking something up left it.
pub var has_aimed = false

// The move that the page previews.
pub live planned: Move? = match @held {
  some(:wedge(wedge)) if focus.previewed == :set_free => :release(wedge)
  else => gift()
}

pub live refusal = if @planned is some(move) { stage.pool.refusal(move) } else { none }

// The meal or the offer that's aimed.
pub fn gift() -> Move? { @held?.move_at(chosen.body, @aim) }

// A wedge counts as held whichever way up it is.
pub fn is_holding(thing: Held) -> Bool { @held == thing or @held == thing.flipped() }

pub fn pick_up(thing: Held) {
  screen.bring_into_view("healing")
  if is_holding(thing) { return }
  animation.cut_short()
  @held = thing
  aim_afresh()
}

pub fn put_down() {
  @held = none
  focus.preview(:give)
}

pub fn flip() { @held = @held?.flipped() }

pub fn aim_afresh() {
  aim_toward(0.0)
  @has_aimed = false
}

pub fn aim_toward(angle: F64) {
  focus.preview_and_focus(:give)
  @has_aimed = true
  if @held is some(thing) { @aim = chosen.figure.place_near(angle, thing.span()) }
}

pub fn nudge_aim(steps: Int) {
  @aim = (@aim + steps).floor_mod(chosen.star.size())
  @has_aimed = true
  focus.preview(:give)
}
