// A food or a wedge, which is picked up by a click or carried to the pool by a drag.
import page { Rect }
import ./basin
import ./focus
import ./hand
import ./held { Held }
import ./shapes { Point }
import ./stage

// A browser follows a press with a click if it moves fewer pixels than this, and lasts fewer
// milliseconds. Past either, it may not.
const click_reach = 8.0
const click_time = 300.0

// A finger may slip this many pixels without meaning anything by it.
const slip_reach = 32.0

// `box` is where a finger or a pen found the button on the screen. A mouse's click isn't measured,
// since the simulated browser, in which most tests run, has no layout.
data Press { at: Point, time: F64, box: Rect? }

type Grip = loose | pressed(Press) | carried(Point)

// Where the pointer and the pool were as a drag began.
data Lift { at: Point, pool: Rect? }

pub view Supply(thing: Held, label: Str, children: view()) {
  var grip = Grip.loose

  // A plain click is left to the browser, so that Stet can drop the second half of a double one.
  // Any other press is dealt with here, and a click that follows it mustn't count.
  var is_plain_click = true

  // Picking something up may move the pool under the pointer. That isn't aiming, so this is kept
  // until the pointer has gone on by more than a slip.
  var lift: Lift? = none

  fn is_aiming() -> Bool { @lift is none or @lift?.pool == basin.place() }

  fn pick_up() {
    hand.pick_up(thing)
    focus.move_to_give()
  }

  fn move(event: PointerEvent) {
    here = pointer(event)
    if @grip is :pressed(press) and distance(press.at, here) >= click_reach {
      @is_plain_click = false
      if is_within(here, press.box else box_of(event)) { return }
      @lift = Lift { at: here, pool: basin.place() }
      @grip = :carried(here)
      hand.pick_up(thing)
    }

    if @grip is not :carried(_) { return }
    @grip = :carried(here)
    if @lift is some(lift) and distance(lift.at, here) > slip_reach { @lift = none }
    if is_aiming() { basin.aim_at(event) }
  }

  fn let_go(event: PointerEvent) {
    match replace(edit @grip, :loose) {
      :pressed(press) => {
        is_quick = event.time_stamp - press.time < click_time
        has_moved_away = press.box is not none and not is_within(pointer(event), box_of(event))
        if has_moved_away or not is_quick { @is_plain_click = false }
        if not @is_plain_click { pick_up() }
      }
      :carried(_) => if hand.is_holding(thing) and is_aiming() { basin.drop_at(event) }
      :loose => {}
    }
  }

  <button
    class="plain supply"
    aria-label={label}
    aria-pressed={hand.is_holding(thing)}
    on.pointerdown={
      if event.button != 0 { return }
      box = if event.touch or event.pen { box_of(event) } else { none }
      @grip = :pressed(Press { at: pointer(event), time: event.time_stamp, box })
      @is_plain_click = true
    }
    on.pointermove={move(event)}
    on.pointerup={
      stage.heed(event)
      let_go(event)
    }
    on.pointercancel={
      if @grip is :carried(_) and hand.is_holding(thing) { hand.put_down() }
      @grip = :loose
    }
    // A finger's click would go to whatever lies under it now that the page has moved.
    on.touchend={if not @is_plain_click { event.prevent_default() }}
    on.click={if @is_plain_click or event.click_count == 0 { pick_up() }}
  >
    children()
  </button>
  if @grip is :carried(at) and hand.is_holding(thing) {
    <div class="carried" aria-hidden="true" style.left="{at.x}px" style.top="{at.y}px">
      children()
    </div>
  }
}

fn pointer(event: PointerEvent) -> Point { Point { x: event.client_x, y: event.client_y } }

// Where the handler's element is on the screen.
fn box_of(event: PointerEvent) -> Rect {
  Rect {
    x: event.client_x - event.x,
    y: event.client_y - event.y,
    width: event.width,
    height: event.height,
  }
}

fn distance(from: Point, to: Point) -> F64 { (to.x - from.x).hypot(to.y - from.y) }

fn is_within(point: Point, box: Rect) -> Bool {
  0.0 <= point.x - box.x <= box.width and 0.0 <= point.y - box.y <= box.height
}
