// The bar under the pool, which says what's about to happen and has the buttons to do it.
import icons { Icon }
import ./animation
import ./calendar
import ./ceremony { Ceremony }
import ./chosen
import ./focus
import ./hand
import ./host
import ./pool { nursery_room }
import ./rewind
import ./stage
import ./words

pub view Controls() {
  <div class="controls" tabindex="-1">
    <p
      class="prompt"
      class.spoken={calendar.is_celebrating}
      class.refused={hand.refusal is not none}
      role="status"
    >
      {prompt()}
    </p>
    <div class="buttons">
      if calendar.is_celebrating and calendar.ceremony is some(ceremony) {
        <Onward ceremony={ceremony}/>
      } else if hand.held is not none {
        <IconButton
          label="Aim counterclockwise"
          icon={icons.chevron_left}
          on.click={hand.nudge_aim(-1)}
        />
        <button
          id="give"
          class="primary"
          aria-disabled={hand.refusal is not none}
          on.click={
            stage.heed(event)
            host.give()
          }
        >
          if hand.held is some(:food(_)) { "Feed here" } else { "Offer here" }
        </button>
        <IconButton label="Aim clockwise" icon={icons.chevron_right} on.click={hand.nudge_aim(1)}/>
        if hand.held is some(:wedge(_)) { <WedgeButtons/> }
        <IconButton label="Put it down" icon={icons.x} on.click={hand.put_down()}/>
      }
    </div>
    if hand.held is some(:wedge(_)) and stage.pool.relatives.size == nursery_room {
      <p class="aside farewell">"If you set it free, the eldest relative will leave."</p>
    }
    if hand.held is not none {
      <p class="aside for-mouse">
        "Point at the {words.noun(chosen.body)} to aim, and click to give."
      </p>
      <p class="aside for-touch">
        "Tap the {words.noun(chosen.body)} to aim, and tap there again to give."
      </p>
    }
  </div>
}

view Onward(ceremony: Ceremony) {
  <p class="verdict">{words.verdict(ceremony, stage.visit)}</p>

  // This appears where the last move's button was, and takes the focus from it. So it ignores the
  // second half of a double click, and a key that comes too soon. A key's click has a count of 0.
  <button
    class="primary"
    autofocus
    on.click={
      stage.heed(event)
      is_too_soon = event.click_count == 0 and calendar.has_just_won()
      if event.click_count <= 1 and not is_too_soon { calendar.go_on() }
    }
  >
    if calendar.next_official is none { "Indulge a whim" } else { "Next ceremony" }
  </button>
}

view WedgeButtons() {
  <button on.click={hand.flip()}><Icon name={icons.arrow_left_right}/>"Flip"</button>
  <button
    id="set-free"
    on.click={
      stage.heed(event)
      host.set_free()
    }
    on.pointermove={focus.preview_and_focus(:set_free)}
    on.pointerleave={focus.preview_and_focus(:give)}
    on.focus={focus.preview(:set_free)}
    on.blur={focus.preview(:give)}
  >
    <Icon name={icons.sprout}/>
    "Set free"
  </button>
  <button
    on.click={
      stage.heed(event)
      host.toss()
    }
  >
    <Icon name={icons.trash_2}/>
    "Toss"
  </button>
}

fn prompt() -> Text {
  if hand.planned is some(move) { return words.plan(stage.pool, move) }
  noun = words.noun(chosen.body)
  if animation.is_chosen_healing { return "The {noun} is healing…" }
  if calendar.is_celebrating and calendar.ceremony is some(ceremony) {
    return "“{ceremony.thanks}”"
  }

  match (stage.pool.tray.is_empty(), stage.pool.relatives.is_empty()) {
    (true, true) => "Pick a food from the larder. The guest sheds a wedge wherever it's fed."
    (true, false) => "Pick a food for the {noun}, or choose another body from its corner."
    (false, true) => "Pick up a wedge from the tray, to offer it back or set it free as a relative."
    (false, false) => "Pick up a wedge from the tray, to offer it to the {noun} or set it free."
  }
}

pub view Rewind() {
  <div class="rewind">
    <span class="moves">{stage.visit.count().with_noun("move", "moves")}</span>
    <IconButton
      label="Undo"
      icon={icons.undo_2}
      disabled={not stage.timeline.can_undo()}
      on.click={
        stage.heed(event)
        rewind.undo()
      }
    />
    <IconButton
      label="Redo"
      icon={icons.redo_2}
      disabled={not stage.timeline.can_redo()}
      on.click={
        stage.heed(event)
        rewind.redo()
      }
    />
    <IconButton
      label="Start over"
      icon={icons.rotate_ccw}
      disabled={stage.visit.moves.is_empty()}
      on.click={
        stage.heed(event)
        rewind.start_over()
      }
    />
  </div>
}

pub view IconButton(label: Str, icon: icons.Drawing, ...button) {
  <button class="icon ghost" aria-label={label} data-tip={label} ...><Icon name={icon}/></button>
}
