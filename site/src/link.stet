// Moves as text that fits in an address, such as "shrimp.2-offer.0.5-flipfree.1". A meal or an
// offer is the guest's unless it ends with a relative's rank, as "roe.3_0" does.
import ./pool { Body, Food, Move, Wedge }

pub fn encode(moves: [Move]) -> Text { moves.map(encode_move).join("-") }

fn encode_move(move: Move) -> Text {
  match move {
    :feed(body, food, at) => "{food.name}.{encode_place(body, at)}"
    :offer(body, wedge, at) =>
      "{if wedge.is_flipped { "flip" } else { "offer" }}.{wedge.slot}.{encode_place(body, at)}"
    :release(wedge) => "{if wedge.is_flipped { "flipfree" } else { "free" }}.{wedge.slot}"
    :toss(slot) => "toss.{slot}"
  }
}

fn encode_place(body: Body, at: Int) -> Text {
  if body is :relative(rank) { "{at}_{rank}" } else { "{at}" }
}

// This only reads the text. The moves may still be ones that would be refused.
pub fn decode(text: Str) -> List<Move>? {
  claim never panics

  var moves = List<Move>()
  for part in text.split('-') { moves.push(try decode_move(part)) }
  moves
}

// The moves before the first that can't be read, for a save that may be damaged.
pub fn salvage(text: Str) -> List<Move> {
  claim never panics

  var moves = List<Move>()
  for part in text.split('-') { moves.push(decode_move(part) else break) }
  moves
}

fn decode_move(text: Str) -> Move? {
  match text.split('.').list() {
    [verb, slot, place] if verb is "offer" | "flip" => {
      (body, at) = try decode_place(place)
      :offer(body, Wedge { slot: try slot.to_int(), is_flipped: verb == "flip" }, at)
    }
    [verb, slot] if verb is "free" | "flipfree" => {
      :release(Wedge { slot: try slot.to_int(), is_flipped: verb == "flipfree" })
    }
    ["toss", slot] => :toss(try slot.to_int())
    [food, place] => {
      (body, at) = try decode_place(place)
      :feed(body, try Food.from_name(food), at)
    }
    else => none
  }
}

fn decode_place(text: Str) -> (Body, Int)? {
  (at, suffix) = text.cut('_')
  body = if suffix is some(rank) { Body.relative(try rank.to_int()) } else { Body.guest }
  (body, try at.to_int())
}
