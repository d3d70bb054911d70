// A body that the guest asks for, and whether the pool has it.
import json { Json }
import ./pool { Food, Move, Pool }
import ./star { Star }
import ./visit { Visit }

pub data Ceremony {
  title: Text,
  story: Text,
  hint: Text,
  thanks: Text,
  menu: List<Food>,
  guest: Star,
  relatives: List<Star> = [],

  // One way to do it. If there's a pearl, it goes to a host who takes no more moves than this.
  way: List<Move>,
  has_pearl: Bool = true,
}

// Only the arms count. Spare wedges and extra relatives don't matter.
pub fn Ceremony.is_met_by(self, pool: Pool) -> Bool {
  pool.guest.looks_like(@guest) and @relatives.all(wanted => has_relative(pool, wanted))
}

pub fn has_relative(pool: Pool, wanted: Star) -> Bool {
  pool.relatives.any(relative => relative.looks_like(wanted))
}

// These are in order, from least to best.
pub type Honor = not_held | held | pearl
Honor is Json

pub fn Ceremony.honor_for(self, visit: Visit) -> Honor {
  if not @is_met_by(visit.pool) { return :not_held }
  if @has_pearl and visit.moves.size <= @way.size and not visit.was_helped { :pearl } else { :held }
}
