// A thing that the host can hold, and the move that it would make.
import ./pool { Body, Food, Move, Wedge }

pub type Held = food(Food) | wedge(Wedge)

pub fn Held.move_at(self, body: Body, place: Int) -> Move {
  match self {
    :food(food) => :feed(body, food, place)
    :wedge(wedge) => :offer(body, wedge, place)
  }
}

// How many of a body's numbers it points at. A wedge goes between two, so it covers none.
pub fn Held.span(self) -> Int {
  if self is :food(food) { food.wedge_size } else { 0 }
}

pub fn Held.flipped(self) -> Held {
  if self is :wedge(wedge) {
    :wedge(Wedge { ..wedge, is_flipped: not wedge.is_flipped })
  } else {
    self
  }
}
