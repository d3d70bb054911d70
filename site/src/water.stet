// The pool as it's drawn. basin.stet reads the pointer over it.
import ./animation
import ./beads { RoundBead }
import ./calendar
import ./chosen
import ./clock { Number }
import ./creature { ChildFace, Creature, GuestFace }
import ./figure { Figure }
import ./hand
import ./pool { Body }
import ./shapes { Point, polar }
import ./stage
import ./words

// The picture is this many units wide, and a body in a corner reaches this far from its home.
pub const pool_width = 800.0
pub const corner_reach = 100.0
pub const rim_radius = 392.0

// The body in each corner. Each relative has its own, and lends it to the guest while it's chosen.
pub live waiting = List.filled_by(stage.pool.relatives.size, rank => {
  if chosen.body == :relative(rank) { Body.guest } else { Body.relative(rank) }
})

// The corners go clockwise from the top left.
pub fn home_of(corner: Int) -> Point { polar(452.0, 90.0 * F64(corner) - 45.0) }

pub view Water() {
  live figure = if hand.planned is some(:feed(_, food, at)) {
    chosen.figure.loosened(at, food.wedge_size)
  } else {
    animation.figure_of(chosen.body) else chosen.figure
  }

  <svg
    id="pool"
    class="pool"
    viewBox="-400 -400 800 800"
    role="img"
    aria-label={words.scene(stage.pool, chosen.body)}
  >
    <Ripples/>
    if calendar.is_celebrating { <Fanfare/> }
    <g class="middle" class.guest={chosen.body == :guest} class.relative={chosen.body != :guest}>
      <Creature figure={@figure}>
        if chosen.body == :guest {
          <GuestFace is_eager={hand.held is not none}/>
        } else {
          <ChildFace/>
        }
      </Creature>
    </g>
    if hand.planned is some(:offer(_, wedge, at)) {
      <Seam
        angle={@figure.middle_of(at, 0)}
        radius={@figure.radius}
        numbers={stage.pool.numbers_of(wedge)}
      />
    }
    <g class="corners">
      for corner, body in @waiting key corner { <Waiting body={body} corner={corner}/> }
    </g>
  </svg>
}

// Marks where a wedge would go in, and shows its numbers in the order that they'd lie.
view Seam(angle: F64, radius: F64, numbers: [Number]) {
  live orbit = radius + 95.0
  live spacing = (43.0 / @orbit).to_degrees()

  <g class="seam">
    <path d="M {polar(radius * 0.4, angle).text()} L {polar(@orbit - 24.0, angle).text()}"/>
    for i, number in numbers key i {
      offset = F64(i) - F64(numbers.size - 1) / 2.0
      <RoundBead number={number} at={polar(@orbit, angle + offset * @spacing)} radius={21.0}/>
    }
  </g>
}

view Waiting(body: Body, corner: Int) {
  live resting = Figure.of(stage.pool.star_of(body))
  live healing = animation.figure_of(body)
  live figure = (@healing else @resting).miniature()

  <g
    class="waiting"
    class.guest={body == :guest}
    class.relative={body != :guest}
    transform="translate({home_of(corner).text()}) scale({corner_reach / @figure.reach()})"
  >
    <g class="cradle" class.newborn={@healing is not none} style.--order={corner}>
      <circle class="shade" r={@figure.reach()}/>
      <g class="paddling">
        <Creature figure={@figure}>
          if body == :guest { <GuestFace/> } else { <ChildFace/> }
        </Creature>
      </g>
    </g>
  </g>
}

view Ripples() {
  <radialGradient id="glow">
    <stop offset="0" stop-color="#2a8a96" stop-opacity="0.75"/>
    <stop offset="0.7" stop-color="#145566" stop-opacity="0.5"/>
    <stop offset="1" stop-color="#0e3a48" stop-opacity="0.25"/>
  </radialGradient>
  <circle class="water" r={rim_radius} fill="url(#glow)"/>
  for i in 0..3 {
    <circle class="ripple" style.--order={i} r={rim_radius}/>
  }
}

view Fanfare() {
  <g class="fanfare">
    <circle class="halo" r={rim_radius}/>
    for i in 0..42 {
      <g transform="rotate({F64(i) * 137.5})">
        <circle class="bubble" style.--number={i % 14} style.--order={i} r={5 + i % 4 * 2}/>
      </g>
    }
  </g>
}
