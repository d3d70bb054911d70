// Which ceremonies the host has held, and how well. This is kept in the browser.
import json { Json }
import storage
import ./ceremony { Ceremony }

// The fewest moves that each ceremony has been held in, by its title.
data Record { fewest_moves: Map<Text, Int> = Map() }
Record is Json

pub type Honor = not_held | held | pearl

live saved = storage.slot("seven-armed-guest.record", Record {})

pub fn honor_for(ceremony: Ceremony) -> Honor {
  moves = @saved.value.fewest_moves.get(ceremony.title) else return :not_held
  if moves <= ceremony.way.size { :pearl } else { :held }
}

pub fn record(ceremony: Ceremony, moves: Int) {
  @saved.change(it => {
    it.fewest_moves[ceremony.title] = min(moves, it.fewest_moves.get(ceremony.title) else moves)
  })
}
