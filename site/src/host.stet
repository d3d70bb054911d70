// The state of the pool and of the host's hand, and everything that changes them.
import ./figure { Figure }
import ./hand { Held }
import ./pool { Move, Pool }

pub var pool = Pool {}
pub var held: Held? = none

// The place in the guest's ring that the hand points at.
pub var aim = 0

pub live figure = Figure.of(@pool.guest)
pub live planned: Move? = @held.map(thing => thing.move_at(@aim))
pub live refusal = if @planned is some(move) { @pool.refusal(move) } else { none }

pub fn pick_up(thing: Held) {
  if @held == thing { return }
  @held = thing
  aim_toward(0.0)
}

pub fn put_down() { @held = none }

pub fn aim_toward(angle: F64) {
  if @held is some(thing) { @aim = @figure.place_near(angle, thing.span()) }
}

pub fn nudge_aim(steps: Int) { @aim = (@aim + steps).floor_mod(@pool.guest.size()) }

pub fn give() {
  if @planned is some(move) { play(move) }
}

// If the guest refuses, the host keeps hold of the gift, and `refusal` says why.
fn play(move: Move) {
  @pool.play(move) catch _ { return }
  put_down()
}
