// The pool as it's drawn, and using a pointer to aim at the body in the middle or choose another.
import page
import ./animation
import ./beads { RoundBead }
import ./calendar
import ./chosen
import ./clock { Number }
import ./creature { ChildFace, Creature, GuestFace }
import ./figure { Figure }
import ./hand
import ./host
import ./pool { Body, Move }
import ./shapes { Point, polar }
import ./stage
import ./words

// The picture is this many units wide, and a body in a corner reaches this far from its home.
const pool_width = 800.0
const corner_reach = 100.0
const rim_radius = 392.0

// The body in each corner. Each relative has its own, and lends it to the guest while it's chosen.
live waiting = List.filled_by(stage.pool.relatives.size, rank => {
  if chosen.body == :relative(rank) { Body.guest } else { Body.relative(rank) }
})

// The corners go clockwise from the top left.
fn home_of(corner: Int) -> Point { polar(452.0, 90.0 * F64(corner) - 45.0) }

pub view Water() {
  <div class="basin">
    <Surface/>
    for corner, body in @waiting key corner { <Corner body={body} corner={corner}/> }
  </div>
}

// A phone may count each half of a double tap as a first click. So a tap is also a second half if
// it comes this many milliseconds after one that chose, with nothing done in between.
const double_tap_time = 500.0

data Tap { time: F64, planned: Move?, moves: Int }

fn tap_at(time: F64) -> Tap {
  Tap { time, planned: hand.planned, moves: stage.visit.moves.size }
}

// This lies over a waiting body, so a press there never reaches the surface.
view Corner(body: Body, corner: Int) {
  claim never uses stage.change

  live home = home_of(corner)
  var is_finger = false
  var last_tap: Tap? = none

  fn choose_once(event: PointerEvent) {
    is_tap = @is_finger and event.click_count == 1
    is_second_tap = is_tap
      and @last_tap is some(tap)
      and tap == tap_at(tap.time)
      and event.time_stamp - tap.time < double_tap_time

    // The body that's here now has only just left the middle, so the same one is chosen again.
    if event.click_count > 1 or is_second_tap { return host.choose(chosen.body) }
    host.choose(body)
    @last_tap = if is_tap { tap_at(event.time_stamp) } else { none }
  }

  <button
    class="plain corner"
    class.newborn={animation.figure_of(body) is not none}
    style.--order={corner}
    aria-label={words.choice_of(stage.pool, body)}
    style.left="{50.0 + 100.0 * @home.x / pool_width}%"
    style.top="{50.0 + 100.0 * @home.y / pool_width}%"
    style.width="{200.0 * corner_reach / pool_width}%"
    on.pointerdown={@is_finger = event.touch or event.pen}
    on.click={choose_once(event)}
  ></button>
}

// Pointing here is a shortcut, since the buttons under the pool can do all that it does.
view Surface() {
  // A press gives only if its move is already previewed, and otherwise it only aims. A mouse
  // previews by hovering. A finger can't, so its first tap aims, and a second tap there gives.
  var is_only_aiming = false

  <div
    class="surface"
    class.aiming={hand.held is not none}
    role="presentation"
    on.pointermove={if not event.touch { aim_at(event) }}
    on.pointerdown={
      previewed = hand.planned
      is_first_tap = event.touch and not hand.has_aimed
      aim_at(event)
      is_in_water = spot_under(event) is :water(_)
      @is_only_aiming = is_first_tap or not is_in_water or hand.planned != previewed
    }
    on.click={
      stage.heed(event)
      if not @is_only_aiming and spot_under(event) is :water(_) { host.give() }
    }
  >
    <Picture/>
  </div>
}

view Picture() {
  live figure = if hand.planned is some(:feed(_, food, at)) {
    chosen.figure.loosened(at, food.wedge_size)
  } else {
    animation.figure_of(chosen.body) else chosen.figure
  }

  <svg
    id="pool"
    class="pool"
    viewBox="-400 -400 800 800"
    role="img"
    aria-label={words.scene(stage.pool, chosen.body)}
  >
    <Ripples/>
    if calendar.is_celebrating { <Fanfare/> }
    <g class="middle" class.guest={chosen.body == :guest} class.relative={chosen.body != :guest}>
      <Creature figure={@figure}>
        if chosen.body == :guest {
          <GuestFace is_eager={hand.held is not none}/>
        } else {
          <ChildFace/>
        }
      </Creature>
    </g>
    if hand.planned is some(:offer(_, wedge, at)) {
      <Seam
        angle={@figure.middle_of(at, 0)}
        radius={@figure.radius}
        numbers={stage.pool.numbers_of(wedge)}
      />
    }
    <g class="corners">
      for corner, body in @waiting key corner { <Waiting body={body} corner={corner}/> }
    </g>
  </svg>
}

type Spot = water(angle: F64) | corner(Body) | outside

// Where the pool is on the screen.
pub fn place() -> page.Rect? { page.rect("#pool") }

// A drag holds on to the pointer, so the corners' buttons don't hear of it.
fn spot_under(event: PointerEvent) -> Spot {
  box = place() else return :outside
  x = ((event.client_x - box.x) / box.width - 0.5) * pool_width
  y = ((event.client_y - box.y) / box.height - 0.5) * pool_width
  for corner, body in @waiting {
    home = home_of(corner)
    if (x - home.x).hypot(y - home.y) <= corner_reach { return :corner(body) }
  }

  if x.hypot(y) <= rim_radius { :water(x.atan2(-y).to_degrees()) } else { :outside }
}

pub fn aim_at(event: PointerEvent) {
  if spot_under(event) is :water(angle) { hand.aim_toward(angle) }
}

pub fn drop_at(event: PointerEvent) {
  match spot_under(event) {
    :water(_) => host.give()
    :corner(body) => host.choose(body)
    :outside => hand.put_down()
  }
}

// Marks where a wedge would go in, and shows its numbers in the order that they'd lie.
view Seam(angle: F64, radius: F64, numbers: [Number]) {
  live orbit = radius + 95.0
  live spacing = (43.0 / @orbit).to_degrees()

  <g class="seam">
    <path d="M {polar(radius * 0.4, angle).text()} L {polar(@orbit - 24.0, angle).text()}"/>
    for i, number in numbers key i {
      offset = F64(i) - F64(numbers.size - 1) / 2.0
      <RoundBead number={number} at={polar(@orbit, angle + offset * @spacing)} radius={21.0}/>
    }
  </g>
}

view Waiting(body: Body, corner: Int) {
  live resting = Figure.of(stage.pool.star_of(body))
  live healing = animation.figure_of(body)
  live figure = (@healing else @resting).miniature()

  <g
    class="waiting"
    class.guest={body == :guest}
    class.relative={body != :guest}
    transform="translate({home_of(corner).text()}) scale({corner_reach / @figure.reach()})"
  >
    <g class="cradle" class.newborn={@healing is not none} style.--order={corner}>
      <circle class="shade" r={@figure.reach()}/>
      <g class="paddling">
        <Creature figure={@figure}>
          if body == :guest { <GuestFace/> } else { <ChildFace/> }
        </Creature>
      </g>
    </g>
  </g>
}

view Ripples() {
  <radialGradient id="glow">
    <stop offset="0" stop-color="#2a8a96" stop-opacity="0.75"/>
    <stop offset="0.7" stop-color="#145566" stop-opacity="0.5"/>
    <stop offset="1" stop-color="#0e3a48" stop-opacity="0.25"/>
  </radialGradient>
  <circle class="water" r={rim_radius} fill="url(#glow)"/>
  for i in 0..3 {
    <circle class="ripple" style.--order={i} r={rim_radius}/>
  }
}

view Fanfare() {
  <g class="fanfare">
    <circle class="halo" r={rim_radius}/>
    for i in 0..42 {
      <g transform="rotate({F64(i) * 137.5})">
        <circle class="bubble" style.--number={i % 14} style.--order={i} r={5 + i % 4 * 2}/>
      </g>
    }
  </g>
}
