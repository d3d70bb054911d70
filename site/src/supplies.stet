// What the host can pick up.
import icons { Icon }
import ./hand { Held }
import ./host
import ./pool { Food }

table icon_of(food: Food) -> icons.Drawing {
  :roe    => icons.egg
  :snail  => icons.snail
  :shrimp => icons.shrimp
  :worm   => icons.worm
  :conch  => icons.shell
  :fish   => icons.fish
}

pub view Larder(menu: [Food]) {
  <section class="panel larder" aria-labelledby="larder-title">
    <h2 id="larder-title">"Larder"</h2>
    <div class="shelf">
      for food in menu {
        <Supply thing={:food(food)} label={food.label}>
          <Icon name={icon_of(food)}/>
          <b>{food.label}</b>
          <small>"sheds {food.wedge_size}"</small>
        </Supply>
      }
    </div>
  </section>
}

view Supply(thing: Held, label: Str, children: view()) {
  <button
    class="plain supply"
    aria-label={label}
    aria-pressed={host.held == thing}
    on.click={
      host.pick_up(thing)
      Window.focus("give")
    }
  >
    children()
  </button>
}
