// Which occasion the host is preparing for.
import ./ceremony { Ceremony }
import ./honors
import ./host
import ./pool { Food }
import ./program { program }
import ./visit { Visit }

pub type Occasion = official(index: Int) | day_off

pub var occasion = first_not_held()

// The body that was made on a day off is still there when the host comes back to it.
var day_off_visit = Visit {}

pub live ceremony: Ceremony? = match @occasion {
  :official(index) => program[index]
  :day_off => none
}

pub live menu = @ceremony?.menu else Food.all.map(food => food)
pub live is_met = @ceremony?.is_met_by(host.pool) else false

// The guest doesn't celebrate until it has finished healing.
pub live is_celebrating = @is_met and host.healing_figure is none and host.held is none

fn first_not_held() -> Occasion {
  found = program.find_where(ceremony => honors.best_for(ceremony) == :not_held)
  if found is some(index) { :official(index) } else { :day_off }
}

pub fn go_to(next: Occasion) {
  if next == @occasion { return }
  if @occasion == :day_off { @day_off_visit = host.visit }
  @occasion = next
  host.begin(if next == :day_off { @day_off_visit } else { Visit {} })
}

pub live following: Occasion = match @occasion {
  :official(index) if index + 1 < program.size => :official(index + 1)
  else => :day_off
}

pub fn record_honor() {
  if @occasion is :official(index) {
    honors.record(program[index], program[index].honor_for(host.visit))
  }
}
