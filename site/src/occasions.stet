// The kinds of occasion, the one that the page opens on, and how each of them begins.
import router
import ./attempts
import ./day_off
import ./honors
import ./link
import ./pool { Move }
import ./program { program }
import ./timeline { Timeline }
import ./visit { Visit }
import ./whims

pub type Occasion =
  | official(index: Int)
  | whim(way: List<Move>)
  | challenge(way: List<Move>)
  | day_off

pub var opening = linked_challenge() else first_not_held()

fn linked_challenge() -> Occasion? {
  way = try link.decode(try router.query("wish"))
  if whims.ceremony_for(way, "", "") is none { none } else { :challenge(way) }
}

fn first_not_held() -> Occasion {
  found = program.find_where(ceremony => honors.best_for(ceremony) == :not_held)
  if found is some(index) { :official(index) } else { :day_off }
}

// A ceremony or a day off goes on from where it was left.
pub fn timeline_for(occasion: Occasion) -> Timeline {
  match occasion {
    :official(index) => attempts.resume(program[index])
    :whim(_) | :challenge(_) => Timeline(Visit())
    :day_off => day_off.resume()
  }
}
