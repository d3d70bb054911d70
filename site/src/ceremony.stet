// A body that the guest asks for, and whether the pool has it.
import ./pool { Food, Move, Pool }
import ./star { Star }

pub data Ceremony {
  title: Text,
  story: Text,
  hint: Text,
  thanks: Text,
  menu: List<Food>,
  guest: Star,
  relatives: List<Star> = [],

  // One way to do it. The guest gives a pearl for doing it in no more moves than this.
  way: List<Move>,
}

// Only the arms count. Spare wedges and extra relatives don't matter.
pub fn Ceremony.is_met_by(self, pool: Pool) -> Bool {
  pool.guest.looks_like(@guest) and @relatives.all(wanted => has_relative(pool, wanted))
}

pub fn has_relative(pool: Pool, wanted: Star) -> Bool {
  pool.relatives.any(relative => relative.looks_like(wanted))
}
