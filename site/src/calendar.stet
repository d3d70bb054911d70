// Which occasion the host is preparing for.
import ./ceremony { Ceremony }
import ./honors
import ./host
import ./pool { Food, Move }
import ./program { program }
import ./visit { Visit }
import ./whims

pub type Occasion = official(index: Int) | whim(way: List<Move>) | day_off

pub var occasion = first_not_held()

// The body that was made on a day off is still there when the host comes back to it.
var day_off_visit = Visit {}

pub live ceremony: Ceremony? = match @occasion {
  :official(index) => program[index]
  :whim(way) =>
    whims.ceremony_for(way, "A Passing Whim", "I dreamed that I looked like this. Indulge me?")
  :day_off => none
}

pub live menu = @ceremony?.menu else Food.all.map(food => food)
pub live is_met = @ceremony?.is_met_by(host.pool) else false

// The guest doesn't celebrate until it has finished healing.
pub live is_celebrating = @is_met and host.healing_figure is none and host.held is none

fn first_not_held() -> Occasion {
  found = program.find_where(ceremony => honors.best_for(ceremony) == :not_held)
  if found is some(index) { :official(index) } else { :day_off }
}

pub fn go_to(next: Occasion) {
  if next == @occasion { return }
  if @occasion == :day_off { @day_off_visit = host.visit }
  @occasion = next
  host.begin(if next == :day_off { @day_off_visit } else { Visit {} })
}

pub fn indulge_a_whim() { go_to(:whim(whims.random_way(Random.below(1_000_000_000)))) }

// After the last ceremony, the guest's whims go on for ever.
pub live next_official: Int? = if @occasion is :official(index) and index + 1 < program.size {
  index + 1
} else {
  none
}

pub fn go_on() {
  if @next_official is some(index) { go_to(:official(index)) } else { indulge_a_whim() }
  Window.focus("wish-title")
}

pub fn record_honor() {
  if @occasion is :official(index) {
    honors.record(program[index], program[index].honor_for(host.visit))
  }
}
