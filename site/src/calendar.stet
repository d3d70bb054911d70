// Which occasion the host is preparing for.
import router
import widgets/toasts
import ./animation
import ./attempts
import ./chosen
import ./day_off
import ./hand
import ./honors
import ./host
import ./occasions { Occasion }
import ./pool { Food }
import ./program { program }
import ./stage
import ./whims

pub var occasion = occasions.opening

// This watches the moves, so that Undo, Redo and Start over are saved too.
task save_day_off {
  run while @occasion == :day_off
  restart on stage.visit.moves

  day_off.save(stage.visit.moves)
}

// This also runs on arrival, which is when a new whim or challenge replaces the last.
task save_attempt {
  restart on @occasion, stage.visit.moves, stage.visit.unaided_moves

  attempts.save(@occasion, stage.visit)
}

pub live ceremony = @occasion.ceremony()
pub live menu = @ceremony?.menu else Food.all.map(food => food)
pub live is_met = @ceremony?.is_met_by(stage.pool) else false

// The guest doesn't celebrate until the body in the middle has finished healing.
pub live is_celebrating = @is_met and not animation.is_chosen_healing and hand.held is none

// This runs for half a second after the press that wins, while another may be on its way. Choosing
// a body cuts the healing short, so it can bring on the celebration too.
task take_a_breath {
  run while @is_met and hand.held is none
  restart on stage.visit.moves, chosen.body

  await sleep(500ms)
}

pub fn has_just_won() -> Bool { take_a_breath.running }

task report_damaged_link {
  if router.query("wish") is not none and @occasion is not :challenge(_) {
    toasts.show("That challenge link is damaged, so here is a ceremony instead.", kind: :warning)
    router.replace("?")
  }
}

pub fn go_to(next: Occasion) {
  if next == @occasion { return }
  if @occasion == :day_off { day_off.leave(stage.timeline) }

  // Once the host has moved on, a reload shouldn't bring the challenge back.
  if @occasion is :challenge(_) { router.replace("?") }
  @occasion = next
  attempts.catch_up()
  host.begin(occasions.timeline_for(next))
}

// A new whim is never the one that's kept, which would come back with its moves.
pub fn indulge_a_whim() {
  attempts.catch_up()
  loop {
    whim = Occasion.whim(whims.random_way(Random.below(1_000_000_000)))
    if whim != @occasion and whim != attempts.last_whim { return go_to(whim) }
  }
}

// After the last ceremony, the guest's whims go on for ever.
pub live next_official: Int? = if @occasion is :official(index) and index + 1 < program.size {
  index + 1
} else {
  none
}

pub fn go_on() {
  if @next_official is some(index) { go_to(:official(index)) } else { indulge_a_whim() }
  Window.focus("wish-title")
}

pub fn record_honor() {
  if @occasion is :official(index) {
    honors.record(program[index], program[index].honor_for(stage.visit))
  }
}
