// What the host can pick up.
import icons { Icon }
import ./beads { Beads }
import ./chosen
import ./hand
import ./pool { Food, Wedge }
import ./stage
import ./supply { Supply }
import ./words

table icon_of(food: Food) -> icons.Drawing {
  :roe    => icons.egg
  :snail  => icons.snail
  :shrimp => icons.shrimp
  :worm   => icons.worm
  :conch  => icons.shell
  :fish   => icons.fish
}

pub view Larder(menu: [Food]) {
  <section
    class="panel larder"
    class.beckoning={hand.held is none and stage.visit.moves.is_empty()}
    aria-labelledby="larder-title"
  >
    <h2 id="larder-title">"Larder"</h2>
    <div class="shelf">
      for food in menu {
        <Supply thing={:food(food)} label={food.label}>
          <Icon name={icon_of(food)}/>
          <b>{food.label}</b>
          <small>"sheds {food.wedge_size}"</small>
        </Supply>
      }
    </div>
  </section>
}

pub view Tray() {
  <section class="panel tray" aria-labelledby="tray-title">
    <h2 id="tray-title">"Tray"</h2>
    if stage.pool.tray.is_empty() {
      <p class="aside">"Wedges that the {words.noun(chosen.body)} sheds are kept here."</p>
    }
    <div class="wedges">
      for slot in 0..stage.pool.tray.size {
        flipped = Wedge { slot, is_flipped: true }
        wedge = if hand.held == :wedge(flipped) { flipped } else { Wedge { slot } }
        numbers = stage.pool.numbers_of(wedge)
        <Supply thing={:wedge(wedge)} label="Wedge {words.spaced(numbers)}">
          <Beads numbers={numbers}/>
        </Supply>
      }
    </div>
  </section>
}
