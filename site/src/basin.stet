// Reads the pointer over the pool, to aim at the body in the middle or to choose another.
import page
import ./animation
import ./chosen
import ./hand
import ./host
import ./pool { Body, Move }
import ./stage
import ./water { Water, corner_reach, home_of, pool_width, rim_radius }
import ./words

pub view Basin() {
  <div class="basin">
    <Surface/>
    for corner, body in water.waiting key corner { <Corner body={body} corner={corner}/> }
  </div>
}

// Pointing here is a shortcut, since the buttons under the pool can do all that it does.
view Surface() {
  // A press gives only if its move is already previewed, and otherwise it only aims. A mouse
  // previews by hovering. A finger can't, so its first tap aims, and a second tap there gives.
  var is_only_aiming = false

  <div
    class="surface"
    class.aiming={hand.held is not none}
    role="presentation"
    on.pointermove={if not event.touch { aim_at(event) }}
    on.pointerdown={
      previewed = hand.planned
      is_first_tap = event.touch and not hand.has_aimed
      aim_at(event)
      is_in_water = spot_under(event) is :water(_)
      @is_only_aiming = is_first_tap or not is_in_water or hand.planned != previewed
    }
    on.click={
      stage.heed(event)
      if not @is_only_aiming and spot_under(event) is :water(_) { host.give() }
    }
  >
    <Water/>
  </div>
}

// This lies over a waiting body, so a press there never reaches the surface.
view Corner(body: Body, corner: Int) {
  claim never uses stage.change

  live home = home_of(corner)
  var is_finger = false
  var last_tap: Tap? = none

  fn choose_once(event: PointerEvent) {
    is_tap = @is_finger and event.click_count == 1
    is_second_tap = is_tap and @last_tap is some(tap) and tap.is_doubled_by(event)

    // The body that's here now has only just left the middle, so the same one is chosen again.
    if event.click_count > 1 or is_second_tap { return host.choose(chosen.body) }
    host.choose(body)
    @last_tap = if is_tap { Tap { time: event.time_stamp, progress: progress() } } else { none }
  }

  <button
    class="plain corner"
    class.newborn={animation.figure_of(body) is not none}
    style.--order={corner}
    aria-label={words.choice_of(stage.pool, body)}
    style.left="{50.0 + 100.0 * @home.x / pool_width}%"
    style.top="{50.0 + 100.0 * @home.y / pool_width}%"
    style.width="{200.0 * corner_reach / pool_width}%"
    on.pointerdown={@is_finger = event.touch or event.pen}
    on.click={choose_once(event)}
  ></button>
}

// A phone may count each half of a double tap as a first click. So a tap is also a second half if
// it comes within this many milliseconds of one that chose, with nothing done in between.
const double_tap_time = 500.0

// Picking up, aiming or putting down changes what's planned. Moves and tosses are the steps.
data Progress { planned: Move?, steps: Int }

fn progress() -> Progress {
  Progress { planned: hand.planned, steps: stage.visit.moves.size }
}

data Tap { time: F64, progress: Progress }

fn Tap.is_doubled_by(self, event: PointerEvent) -> Bool {
  is_nothing_done = progress() == @progress
  is_nothing_done and event.time_stamp - @time < double_tap_time
}

type Spot = water(angle: F64) | corner(Body) | outside

// Where the pool is on the screen.
pub fn place() -> page.Rect? { page.rect("#pool") }

// A drag holds on to the pointer, so the corners' buttons don't hear of it.
fn spot_under(event: PointerEvent) -> Spot {
  box = place() else return :outside
  x = ((event.client_x - box.x) / box.width - 0.5) * pool_width
  y = ((event.client_y - box.y) / box.height - 0.5) * pool_width
  for corner, body in water.waiting {
    home = home_of(corner)
    if (x - home.x).hypot(y - home.y) <= corner_reach { return :corner(body) }
  }

  if x.hypot(y) <= rim_radius { :water(x.atan2(-y).to_degrees()) } else { :outside }
}

pub fn aim_at(event: PointerEvent) {
  if spot_under(event) is :water(angle) { hand.aim_toward(angle) }
}

pub fn drop_at(event: PointerEvent) {
  match spot_under(event) {
    :water(_) => host.give()
    :corner(body) => host.choose(body)
    :outside => hand.put_down()
  }
}
