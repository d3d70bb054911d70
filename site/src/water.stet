// The pool as it's drawn, and aiming at the guest with a pointer.
import ./creature { Creature, GuestFace }
import ./host
import ./pool { Move }
import ./words

pub view Water() {
  // A finger can't hover, so its first tap only aims, and a second tap there gives.
  var is_only_aiming = false

  live figure = if host.planned is some(:feed(food, at)) {
    host.figure.loosened(at, food.wedge_size)
  } else {
    host.figure
  }

  <svg
    id="pool"
    class="pool"
    class.aiming={host.held is not none}
    viewBox="-400 -400 800 800"
    role="img"
    aria-label="The guest, whose numbers run {words.spaced(host.pool.guest.ring)}"
    on.pointermove={if not event.touch { aim_at(event) }}
    on.pointerdown={
      before = host.aim
      aim_at(event)
      @is_only_aiming = event.touch and host.aim != before
    }
    on.click={if not @is_only_aiming { host.give() }}
  >
    <Ripples/>
    <g class="guest">
      <Creature figure={@figure}><GuestFace is_eager={host.held is not none}/></Creature>
    </g>
  </svg>
}

fn aim_at(event: PointerEvent) {
  host.aim_toward((event.x - event.width / 2.0).atan2(event.height / 2.0 - event.y).to_degrees())
}

view Ripples() {
  <radialGradient id="glow">
    <stop offset="0" stop-color="#2a8a96" stop-opacity="0.75"/>
    <stop offset="0.7" stop-color="#145566" stop-opacity="0.5"/>
    <stop offset="1" stop-color="#0e3a48" stop-opacity="0.25"/>
  </radialGradient>
  <circle class="water" r="392" fill="url(#glow)"/>
  for i in 0..3 { <circle class="ripple" style.--order={i} r="392"/> }
}
