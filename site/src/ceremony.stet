// A body that the guest asks for, and whether the pool has it.
import json { Json }
import ./pool { Food, Move, Pool, count_of, outcome_of }
import ./retrace { end_alike, outline_of, retraced }
import ./star { Star, are_alike }
import ./visit { Visit }

pub data Ceremony {
  title: Text,
  story: Text,
  hint: Text,
  thanks: Text,
  menu: List<Food>,
  guest: Star,
  relatives: List<Star> = [],

  // One way to do it. If there's a pearl, it goes to a host who takes no more moves than this.
  way: List<Move>,
  has_pearl: Bool = true,
}

// Only the arms count. Spare wedges and extra relatives don't matter.
pub spec fn is_portrayed(ceremony: Ceremony, pool: Pool) -> Bool {
  are_alike(pool.guest, ceremony.guest) and every wanted in ceremony.relatives {
    any relative in pool.relatives { are_alike(relative, wanted) }
  }
}

pub fn Ceremony.is_met_by(self, pool: Pool) -> Bool {
  claim result == is_portrayed(self, pool)

  pool.guest.looks_like(@guest) and @relatives.all(wanted => has_relative(pool, wanted))
}

pub spec fn is_on_the_menu(ceremony: Ceremony, moves: [Move]) -> Bool {
  every move in moves {
    if move is :feed(_, food, _) { ceremony.menu.has(food) }
  }
}

pub fn Ceremony.serves(self, move: Move) -> Bool {
  if move is :feed(_, food, _) { @menu.has(food) } else { true }
}

pub fn has_relative(pool: Pool, wanted: Star) -> Bool {
  claim result == any relative in pool.relatives { are_alike(relative, wanted) }

  pool.relatives.any(relative => relative.looks_like(wanted))
}

// The way for the guest to show a host who has made `moves`. It begins with as many of those as it
// can, which is up to the first that leaves the way or tosses a wedge that it needs.
pub fn Ceremony.way_for(self, moves: [Move]) -> List<Move> {
  claim never panics
  claim outline_of(result) == outline_of(@way)
  claim result == @way or end_alike(result, @way)
  claim if outcome_of(@way) is some(own) and is_portrayed(self, own) {
    outcome_of(result) is some(pool) and is_portrayed(self, pool)
  }

  var way = @way, kept = 0, most = moves.size
  while kept < most and way.get(kept) == moves[kept] { kept += 1 }

  // A challenge can have thousands of steps, so this finds how many more to keep by halving.
  while kept < most {
    tried = most - (most - kept) / 2
    if retraced(@way, moves[..tried]) is some(found) {
      (way, kept) = (found, tried)
    } else {
      most = tried - 1
    }
  }

  way
}

// These are in order, from least to best.
pub type Honor = not_held | held | pearl
Honor is Json

pub fn Ceremony.honor_for(self, visit: Visit) -> Honor {
  claim (result != :not_held) == is_portrayed(self, visit.pool)
  claim if visit.was_helped() or count_of(visit.moves) > count_of(@way) or not @has_pearl {
    result != :pearl
  } else {
    result != :held
  }

  if not @is_met_by(visit.pool) { return :not_held }
  if @has_pearl and visit.count() <= count_of(@way) and not visit.was_helped() {
    :pearl
  } else {
    :held
  }
}
