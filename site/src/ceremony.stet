// A body that the guest asks for, and whether the pool has it.
import json { Json }
import ./pool { Food, Move, Pool, count_of }
import ./star { Star, are_alike }
import ./visit { Visit }

pub data Ceremony {
  title: Text,
  story: Text,
  hint: Text,
  thanks: Text,
  menu: List<Food>,
  guest: Star,
  relatives: List<Star> = [],

  // One way to do it. If there's a pearl, it goes to a host who takes no more moves than this.
  way: List<Move>,
  has_pearl: Bool = true,
}

// Only the arms count. Spare wedges and extra relatives don't matter.
pub spec fn is_portrayed(ceremony: Ceremony, pool: Pool) -> Bool {
  are_alike(pool.guest, ceremony.guest) and every wanted in ceremony.relatives {
    any relative in pool.relatives { are_alike(relative, wanted) }
  }
}

pub fn Ceremony.is_met_by(self, pool: Pool) -> Bool {
  claim result == is_portrayed(self, pool)

  pool.guest.looks_like(@guest) and @relatives.all(wanted => has_relative(pool, wanted))
}

pub spec fn is_on_the_menu(ceremony: Ceremony, moves: [Move]) -> Bool {
  every move in moves {
    if move is :feed(_, food, _) { ceremony.menu.has(food) }
  }
}

pub fn Ceremony.serves(self, move: Move) -> Bool {
  if move is :feed(_, food, _) { @menu.has(food) } else { true }
}

pub fn has_relative(pool: Pool, wanted: Star) -> Bool {
  claim result == any relative in pool.relatives { are_alike(relative, wanted) }

  pool.relatives.any(relative => relative.looks_like(wanted))
}

// These are in order, from least to best.
pub type Honor = not_held | held | pearl
Honor is Json

pub fn Ceremony.honor_for(self, visit: Visit) -> Honor {
  claim (result != :not_held) == is_portrayed(self, visit.pool)
  claim if visit.was_helped() or count_of(visit.moves) > count_of(@way) or not @has_pearl {
    result != :pearl
  } else {
    result != :held
  }

  if not @is_met_by(visit.pool) { return :not_held }
  if @has_pearl and visit.count() <= count_of(@way) and not visit.was_helped() {
    :pearl
  } else {
    :held
  }
}
