// Which ceremonies the host has held, and how well. This is kept in the browser.
import json { Json }
import storage
import ./ceremony { Ceremony, Honor }

// The best honor that each ceremony has earned, by its title.
data Record { best: Map<Text, Honor> = Map() }
Record is Json

fn Record.honor_of(self, title: Str) -> Honor { @best.get(title) else :not_held }

fn Record.raise(edit self, title: Str, honor: Honor) {
  claim Int(@best.get(title) else :not_held)
    == max(Int((old @best).get(title) else :not_held), Int(honor))

  // Holding one ceremony earns nothing for another.
  claim every other: Text { other == title or @best.get(other) == (old @best).get(other) }

  // A pearl stays a pearl, however the honors are numbered.
  claim if honor == :pearl or (old @best).get(title) == :pearl { @best.get(title) == :pearl }

  // No honor is ever lost or lowered.
  claim every other, earned in old @best {
    @best.get(other) is some(kept) and Int(kept) >= Int(earned)
  }

  if Int(honor) > Int(@honor_of(title)) { @best[title] = honor }
}

live saved = storage.slot("seven-armed-guest.record", Record {})

pub fn best_for(ceremony: Ceremony) -> Honor { @saved.value.honor_of(ceremony.title) }

pub fn record(ceremony: Ceremony, honor: Honor) {
  // This tab may have missed another's save, so only the newest record can say what's better.
  if honor != :not_held { @saved.change(it => it.raise(ceremony.title, honor)) }
}
