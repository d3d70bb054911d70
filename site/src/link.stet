// Moves as text that fits in an address, such as "shrimp.2-offer.0.5-flipfree.1".
import ./pool { Food, Move, Wedge }

pub fn encode(moves: [Move]) -> Text { moves.map(encode_move).join("-") }

fn encode_move(move: Move) -> Text {
  match move {
    :feed(food, at) => "{food.name}.{at}"
    :offer(wedge, at) => "{if wedge.is_flipped { "flip" } else { "offer" }}.{wedge.slot}.{at}"
    :release(wedge) => "{if wedge.is_flipped { "flipfree" } else { "free" }}.{wedge.slot}"
  }
}

// This only reads the text. The moves may still be ones that the guest would refuse.
pub fn decode(text: Str) -> List<Move>? {
  claim never panics

  var moves = List<Move>()
  for part in text.split('-') { moves.push(try decode_move(part)) }
  moves
}

// The moves before the first that can't be read, for a save that may be damaged.
pub fn salvage(text: Str) -> List<Move> {
  claim never panics

  var moves = List<Move>()
  for part in text.split('-') { moves.push(decode_move(part) else break) }
  moves
}

fn decode_move(text: Str) -> Move? {
  match text.split('.').list() {
    [verb, slot, at] if verb is "offer" | "flip" => {
      :offer(Wedge { slot: try slot.to_int(), is_flipped: verb == "flip" }, try at.to_int())
    }
    [verb, slot] if verb is "free" | "flipfree" => {
      :release(Wedge { slot: try slot.to_int(), is_flipped: verb == "flipfree" })
    }
    [food, at] => :feed(try Food.from_name(food), try at.to_int())
    else => none
  }
}
