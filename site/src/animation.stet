// Shows a body healing, after the move that wounded it has been made.
import ./chimes
import ./chosen
import ./figure { Figure }
import ./pool { Body }
import ./regrowth { Regrowth }
import ./stage

// What's drawn in place of a body while a move plays out.
data Healing { body: Body, figure: Figure }

var healing: Healing? = none

// Once the animation is over or cut short, the true body is drawn again.
tested claim @healing is none or play.running

pub fn figure_of(body: Body) -> Figure? {
  if @healing is some(healing) and healing.body == body { healing.figure } else { none }
}

pub live is_chosen_healing = @healing?.body == chosen.body

pub action play(body: Body, regrowth: Regrowth) {
  restart if running

  // This only draws a move that has already been made.
  claim never uses stage.change

  if Window.matches_media("(prefers-reduced-motion: reduce)") { return }
  @healing = Healing { body, figure: regrowth.figure_at(0.0) }
  start = await Window.next_frame()
  var seconds = 0.0
  while seconds < regrowth.duration() {
    @healing = Healing { body, figure: regrowth.figure_at(seconds) }
    later = (await Window.next_frame() - start) / 1000.0

    // After a long gap between frames, only the newest number rings.
    if regrowth.sprouts().last_where(((_, time)) => seconds < time <= later) is some((number, _)) {
      chimes.ring(number)
    }

    seconds = later
  }

  @healing = none
}

// Nobody has to wait for the animation, since whatever they do next cuts it short.
pub fn cut_short() {
  play.stop()
  @healing = none
}
