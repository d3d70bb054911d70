// A food or a wedge, which is picked up by a click or carried to the pool by a drag.
import ./basin
import ./focus
import ./hand
import ./held { Held }
import ./press { Drag, Press, Start }
import ./stage

pub view Supply(thing: Held, label: Str, children: view()) {
  var press = Press.idle

  fn pick_up() {
    hand.pick_up(thing)
    focus.move_to_give()
  }

  fn move(event: PointerEvent) {
    match @press {
      :still(start) | :slipping(start) => if start.has_slipped(event) {
        if start.has_left_button(event) { begin_drag(event) } else { @press = :slipping(start) }
      }
      :dragging(drag) => carry(drag.moved(event), event)
      :idle | :dealt_with => {}
    }
  }

  fn begin_drag(event: PointerEvent) {
    drag = Drag(event, basin.place())
    hand.pick_up(thing)
    carry(drag, event)
  }

  fn carry(drag: Drag, event: PointerEvent) {
    @press = :dragging(drag)
    if drag.is_aiming(basin.place) { basin.aim_at(event) }
  }

  fn let_go(event: PointerEvent) {
    match @press {
      :still(start) if start.ends_in_click(event) => @press = :idle
      :still(_) | :slipping(_) => {
        @press = :dealt_with
        pick_up()
      }
      :dragging(drag) => {
        @press = :dealt_with
        if hand.is_holding(thing) and drag.is_aiming(basin.place) { basin.drop_at(event) }
      }
      :idle | :dealt_with => {}
    }
  }

  fn cancel() {
    if @press is :dragging(_) and hand.is_holding(thing) { hand.put_down() }
    @press = if @press.is_left_to_browser() { :idle } else { :dealt_with }
  }

  <button
    class="plain supply"
    aria-label={label}
    aria-pressed={hand.is_holding(thing)}
    on.pointerdown={if event.button == 0 { @press = :still(Start(event)) }}
    on.pointermove={move(event)}
    on.pointerup={
      stage.heed(event)
      let_go(event)
    }
    on.pointercancel={cancel()}
    // A finger's click would go to whatever lies under it now that the page has moved.
    on.touchend={if not @press.is_left_to_browser() { event.prevent_default() }}
    // A key's click has a count of 0.
    on.click={if @press.is_left_to_browser() or event.click_count == 0 { pick_up() }}
  >
    children()
  </button>
  if @press is :dragging(drag) and hand.is_holding(thing) {
    <div class="carried" aria-hidden="true" style.left="{drag.at.x}px" style.top="{drag.at.y}px">
      children()
    </div>
  }
}
