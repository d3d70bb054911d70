// The attempts that the host has left, which are kept in the browser.
import json { Json }
import storage
import ./ceremony { Ceremony }
import ./link
import ./replay
import ./timeline { Timeline }
import ./visit { Visit }

// Moves are spelled as in a link. If the count is lost, the attempt comes back helped.
data Attempt { moves: Text = "", unaided_moves: Int = 0 }
Attempt is Json

// The newest attempt from any tab, by its ceremony's title.
live saved = storage.slot("seven-armed-guest.attempts", Map<Text, Attempt>())

fn kept(title: Str) -> Attempt { @saved.value.get(title) else Attempt {} }

// This tab may have missed another's save.
pub fn catch_up() { @saved.read_again() }

pub fn save(ceremony: Ceremony, visit: Visit) {
  attempt = Attempt { moves: link.encode(visit.moves), unaided_moves: visit.unaided_moves }
  if attempt != kept(ceremony.title) { @saved.change(it => it[ceremony.title] = attempt) }
}

pub fn resume(ceremony: Ceremony) -> Timeline {
  attempt = kept(ceremony.title)
  replay.resumed(ceremony, link.salvage(attempt.moves), attempt.unaided_moves)
}
