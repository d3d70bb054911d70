// The attempts that the host has left, which are kept in the browser.
import json { Json }
import storage
import ./link
import ./occasions { Occasion }
import ./program { program }
import ./replay
import ./timeline { Timeline }
import ./visit { Visit }

// Moves are spelled as in a link. A whim's or a challenge's `wish` is saved with its moves, so that
// they can't come back in another. If the count is lost, the attempt comes back helped.
data Attempt { wish: Text = "", moves: Text = "", unaided_moves: Int = 0 }
Attempt is Json

// The newest attempt from any tab, under each name.
live saved = storage.slot("seven-armed-guest.attempts", Map<Text, Attempt>())

fn kept(name: Str) -> Attempt { @saved.value.get(name) else Attempt {} }

// The name that an occasion's attempt is kept under, and its wish. A day off has its own save.
fn label_of(occasion: Occasion) -> (Text, Text)? {
  match occasion {
    :official(index) => (program[index].title, "")
    :whim(way) => ("whim", link.encode(way))
    :challenge(way) => ("challenge", link.encode(way))
    :day_off => none
  }
}

pub live last_whim = occasions.way_in(kept("whim").wish).map(way => Occasion.whim(way))

pub live last_challenge =
  occasions.way_in(kept("challenge").wish).map(way => Occasion.challenge(way))

// This tab may have missed another's save.
pub fn catch_up() { @saved.read_again() }

pub fn save(occasion: Occasion, visit: Visit) {
  (name, wish) = label_of(occasion) else return
  attempt = Attempt { wish, moves: link.encode(visit.moves), unaided_moves: visit.unaided_moves }
  if attempt != kept(name) { @saved.change(it => it[name] = attempt) }
}

// This is none unless the occasion has an attempt of its own.
pub fn resume(occasion: Occasion) -> Timeline? {
  (name, wish) = try label_of(occasion)
  attempt = kept(name)
  if attempt.wish != wish { return none }
  replay.resumed(try occasion.ceremony(), link.salvage(attempt.moves), attempt.unaided_moves)
}
