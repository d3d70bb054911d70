// The healing clock, which shows both ways round for each pair of numbers that touch.
import ./beads { RoundBead }
import ./chosen
import ./clock { Number, clock_size, missing_between, shorter_way }
import ./hand
import ./shapes { polar }
import ./stage
import ./words

// On a small laptop, more wedges than this leave no room for the dials.
const most_wedges_with_dials = 3

// While something is held, this looks ahead. Otherwise it explains the last move.
pub view HealingClock() {
  live is_tray_long = stage.pool.tray.size > most_wedges_with_dials

  <div class="room" class.reserved={hand.planned is not none} class.long-tray={@is_tray_long}>
    <Panel/>
  </div>
}

view Panel() {
  live wound = match hand.planned {
    some(move) => if hand.refusal is none { stage.pool.wound(move) } else { none }
    none => stage.visit.last_wound
  }

  <section
    id="healing"
    class="panel healing"
    class.ahead={hand.planned is not none}
    class.example={@wound is none}
    aria-labelledby="healing-title"
  >
    if @wound is some(wound) {
      <h2 id="healing-title">
        if hand.planned is some(move) {
          "How {words.patient(stage.pool, move, chosen.body)} will heal"
        } else if stage.visit.moves.last_where(it => it.counts()) is some(move) {
          "How {words.patient(stage.pool, move, chosen.body)} healed"
        }
      </h2>
      for i, (from, to) in wound.joins() key i { <Join from={from} to={to}/> }
    } else {
      <h2 id="healing-title">"How it heals"</h2>
      <p class="aside">
        "Where unlike numbers touch, the missing ones grow by the shorter way round."
      </p>
      <Join from={12} to={3}/>
    }
  </section>
}

pub view Join(from: Number, to: Number) {
  <div class="join">
    <Dial from={from} to={to}/>
    <div>
      <h3>"{from} meets {to}"</h3>
      <p class="reason">{words.reason(from, to)}</p>
      <p class="outcome">{words.outcome(from, to)}</p>
    </div>
  </div>
}

view Dial(from: Number, to: Number) {
  live way = shorter_way(from, to)

  <svg class="dial" viewBox="-100 -100 200 200" aria-hidden="true">
    <circle class="longer" r="50"/>
    if @way != 0 {
      <path class="shorter" d={arc(from, @way)}/>
      <path
        class="arrowhead"
        d="M 3 0 L -12 -8 V 8 Z"
        transform="rotate({angle_of(to)}) translate(0 -50) scale({if @way > 0 { 1 } else { -1 }} 1)"
      />
    }
    for number in 1..=clock_size {
      <RoundBead
        class={part_played(Number(number), from, to)}
        number={number}
        at={polar(80.0, angle_of(number))}
        radius={16.0}
      />
    }
  </svg>
}

fn part_played(number: Number, from: Number, to: Number) -> Literal {
  if number == from or number == to { return "touching" }
  if missing_between(from, to).has(number) { "grown" } else { "idle" }
}

fn angle_of(number: Int) -> F64 { F64(number % clock_size) * 360.0 / F64(clock_size) }

// The arc stops a little short, to leave room for the arrowhead.
fn arc(from: Number, way: Int) -> Text {
  end = angle_of(from + way) - F64(way).sign() * 8.0
  sweep = if way > 0 { 1 } else { 0 }
  "M {polar(50.0, angle_of(from)).text()} A 50 50 0 0 {sweep} {polar(50.0, end).text()}"
}
