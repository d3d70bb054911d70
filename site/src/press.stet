// The states of one press on a food or a wedge, and what takes it from one to the next.
import page { Rect }
import ./shapes { Point }

// A browser follows a press with a click if it moves fewer pixels than this, and lasts fewer
// milliseconds. Past either, it may not.
const click_reach = 8.0
const click_time = 300.0

// A finger may slip this many pixels without meaning anything by it.
const slip_reach = 32.0

// A press begins `still`. From there it may go on to `slipping` and to `dragging`, and never back.
pub type Press =
  // No pointer is down, and a click counts.
  | idle
  // It's down, and hasn't moved too far for a click.
  | still(Start)
  // It has moved too far for a click, but hasn't left the button.
  | slipping(Start)
  // It has left the button, and the thing has been picked up.
  | dragging(Drag)
  // It's over, and wasn't a plain click. A click that the browser sends anyway mustn't count.
  | dealt_with

// A plain click is left to the browser, so that Stet can drop the second half of a double one.
pub fn Press.is_left_to_browser(self) -> Bool { self is :idle | :still(_) }

// `box` is where a finger or a pen found the button on the screen. A mouse's click isn't measured,
// since the simulated browser, in which most tests run, has no layout.
pub type Start { at: Point, time: F64, box: Rect? }

pub fn Start.new(event: PointerEvent) -> Start {
  box = if event.touch or event.pen { box_of(event) } else { none }
  Start { at: pointer(event), time: event.time_stamp, box }
}

pub fn Start.has_slipped(self, event: PointerEvent) -> Bool {
  distance(@at, pointer(event)) >= click_reach
}

pub fn Start.has_left_button(self, event: PointerEvent) -> Bool {
  not is_within(pointer(event), @box else box_of(event))
}

// Whether a still press that's let go like this is sure of its click. The button may have moved
// from under a finger that hasn't.
pub fn Start.ends_in_click(self, event: PointerEvent) -> Bool {
  is_on_button = @box is none or is_within(pointer(event), box_of(event))
  is_on_button and event.time_stamp - @time < click_time
}

// Picking something up may move the pool under the pointer. That isn't aiming, so a drag keeps its
// `lift` until the pointer has gone on by more than a slip.
pub type Drag { pub readonly at: Point, lift: Lift? }

// Where the pointer and the pool were as a drag began.
data Lift { at: Point, pool: Rect? }

pub fn Drag.new(event: PointerEvent, pool: Rect?) -> Drag {
  Drag { at: pointer(event), lift: Lift { at: pointer(event), pool } }
}

pub fn Drag.moved(self, event: PointerEvent) -> Drag {
  at = pointer(event)
  has_gone_on = @lift is some(lift) and distance(lift.at, at) > slip_reach
  Drag { at, lift: if has_gone_on { none } else { @lift } }
}

// `find_pool` measures the page, so it's called only while that matters.
pub fn Drag.is_aiming(self, find_pool: fn() -> Rect?) -> Bool {
  @lift is none or @lift?.pool == find_pool()
}

fn pointer(event: PointerEvent) -> Point { Point { x: event.client_x, y: event.client_y } }

// Where the handler's element is on the screen.
fn box_of(event: PointerEvent) -> Rect {
  Rect {
    x: event.client_x - event.x,
    y: event.client_y - event.y,
    width: event.width,
    height: event.height,
  }
}

fn distance(from: Point, to: Point) -> F64 { (to.x - from.x).hypot(to.y - from.y) }

fn is_within(point: Point, box: Rect) -> Bool {
  0.0 <= point.x - box.x <= box.width and 0.0 <= point.y - box.y <= box.height
}
