// Which ceremonies the host has held, and how well. This is kept in the browser.
import json { Json }
import storage
import ./ceremony { Ceremony, Honor }

// The best honor that each ceremony has earned, by its title.
data Record { best: Map<Text, Honor> = Map() }
Record is Json

live saved = storage.slot("seven-armed-guest.record", Record {})

pub fn best_for(ceremony: Ceremony) -> Honor {
  @saved.value.best.get(ceremony.title) else :not_held
}

pub fn record(ceremony: Ceremony, honor: Honor) {
  if Int(honor) > Int(best_for(ceremony)) { @saved.change(it => it.best[ceremony.title] = honor) }
}
