// The kinds of occasion, the one that the page opens on, and how each of them begins.
import router
import ./attempts
import ./ceremony { Ceremony }
import ./day_off
import ./honors
import ./link
import ./pool { Move }
import ./program { program }
import ./timeline { Timeline }
import ./visit { Visit }
import ./whims

pub type Occasion =
  | official(index: Int)
  | whim(way: List<Move>)
  | challenge(way: List<Move>)
  | day_off

pub fn Occasion.ceremony(self) -> Ceremony? {
  match self {
    :official(index) => program[index]
    :whim(way) => whims.whim_for(way)
    :challenge(way) => whims.challenge_for(way)
    :day_off => none
  }
}

pub var opening = linked_challenge() else first_not_held()

fn linked_challenge() -> Occasion? { :challenge(try way_in(try router.query("wish"))) }

// The moves that a link or a save spells, if they make something to wish for.
pub fn way_in(text: Str) -> List<Move>? {
  way = try link.decode(text)
  if whims.makes_a_wish(way) { way } else { none }
}

fn first_not_held() -> Occasion {
  found = program.find_where(ceremony => honors.best_for(ceremony) == :not_held)
  if found is some(index) { :official(index) } else { :day_off }
}

// Each occasion goes on from where it was left.
pub fn timeline_for(occasion: Occasion) -> Timeline {
  if occasion == :day_off { return day_off.resume() }
  attempts.resume(occasion) else Timeline(Visit())
}
