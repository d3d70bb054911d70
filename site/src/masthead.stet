// The title, and the way from one occasion to another.
import icons
import ./attempts
import ./calendar
import ./ceremony { Honor }
import ./chimes
import ./controls { IconButton }
import ./handbook { Handbook }
import ./honors
import ./occasions { Occasion }
import ./program { program }
import ./stage

table remark(honor: Honor) -> Str {
  :not_held => ""
  :held     => ", held"
  :pearl    => ", pearl won"
}

pub view Masthead() {
  var is_reading = false

  <header class="masthead">
    <h1>"The Seven-Armed Guest"</h1>
    <nav aria-label="Ceremonies">
      for index, ceremony in program key index {
        honor = honors.best_for(ceremony)
        label = "{ceremony.title}{remark(honor)}"
        <Stop
          occasion={:official(index)}
          class="plain date {honor.name}"
          aria-label={label}
          data-tip={label}
        >
          "{index + 1}"
        </Stop>
      }
    </nav>
    <div class="extras">
      // These come first, so that "New whim" stays under the mouse when one of them appears.
      if attempts.last_challenge is some(challenge) {
        <Stop occasion={challenge} class="ghost occasion way-back">"Last challenge"</Stop>
      }
      if attempts.last_whim is some(whim) {
        <Stop occasion={whim} class="ghost occasion way-back">"Last whim"</Stop>
      }
      <button
        class="ghost occasion"
        on.click={
          stage.heed(event)
          calendar.indulge_a_whim()
        }
      >
        "New whim"
      </button>
      <Stop occasion={:day_off} class="ghost occasion">"Day off"</Stop>
      <button class="ghost" on.click={@is_reading = true}>"Handbook"</button>
      <IconButton
        label={if chimes.is_muted { "Turn the chimes on" } else { "Turn the chimes off" }}
        icon={if chimes.is_muted { icons.volume_x } else { icons.volume_2 }}
        on.click={chimes.toggle()}
      />
    </div>
    if @is_reading { <Handbook on.close={@is_reading = false}/> }
  </header>
}

view Stop(occasion: Occasion, children: view(), ...button) {
  <button
    aria-current={calendar.occasion == occasion}
    on.click={
      stage.heed(event)
      calendar.go_to(occasion)
    }
    ...
  >
    children()
  </button>
}
