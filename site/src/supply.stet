// A food or a wedge, which is picked up by a click or carried to the pool by a drag.
import ./hand { Held }
import ./host
import ./shapes { Point }
import ./stage
import ./water

// A press that moves fewer pixels than this is still a click.
const drag_threshold = 8.0

type Grip = loose | pressed(Point) | carried(Point)

pub view Supply(thing: Held, label: Str, children: view()) {
  var grip = Grip.loose

  // The browser follows a drag with a click, which mustn't pick the thing up again.
  var was_dragged = false

  fn move(event: PointerEvent) {
    here = pointer(event)
    if @grip is :pressed(start) and (here.x - start.x).hypot(here.y - start.y) >= drag_threshold {
      host.pick_up(thing)
      @was_dragged = true
    }

    if @grip is not :loose and @was_dragged {
      @grip = :carried(here)
      water.aim_at(event)
    }
  }

  // Returns whether the thing was being carried.
  fn let_go() -> Bool {
    was_carried = @grip is :carried(_) and host.is_holding(thing)
    @grip = :loose
    was_carried
  }

  <button
    class="plain supply"
    aria-label={label}
    aria-pressed={host.is_holding(thing)}
    on.pointerdown={
      if event.button != 0 { return }
      @grip = :pressed(pointer(event))
      @was_dragged = false
    }
    on.pointermove={move(event)}
    on.pointerup={
      stage.heed(event)
      if let_go() { water.drop_at(event) }
    }
    on.pointercancel={if let_go() { host.put_down() }}
    on.click={
      if @was_dragged and event.click_count > 0 { return }
      host.pick_up(thing)
      Window.focus("give")
    }
  >
    children()
  </button>
  if @grip is :carried(at) and host.is_holding(thing) {
    <div class="carried" aria-hidden="true" style.left="{at.x}px" style.top="{at.y}px">
      children()
    </div>
  }
}

fn pointer(event: PointerEvent) -> Point { Point { x: event.client_x, y: event.client_y } }
