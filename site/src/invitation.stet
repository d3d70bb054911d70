// The card on which the guest says what it wants.
import ./calendar
import ./ceremony { Ceremony, has_relative }
import ./chosen
import ./host
import ./pool { count_of }
import ./portrait { ArmRow, Portrait }
import ./program { program }
import ./share { Share }
import ./shown_move { move_to_show }
import ./stage
import ./star { Star }
import ./words

// How many wanted arms a phone has room for, beside one portrait, two and three.
const room_for_arms = [14, 10, 7]

pub view Invitation() {
  live is_wish_large = calendar.ceremony is some(ceremony)
    and (ceremony.relatives.size >= room_for_arms.size
      or ceremony.guest.arms().size > room_for_arms[ceremony.relatives.size])

  <section class="invitation light" class.large-wish={@is_wish_large} aria-labelledby="wish-title">
    if calendar.ceremony is some(ceremony) { <Wish ceremony={ceremony}/> } else { <DayOff/> }
  </section>
}

view Wish(ceremony: Ceremony) {
  <header>
    if calendar.occasion is :official(index) {
      <p class="kicker">"Ceremony {index + 1} of {program.size}"</p>
    }
    <h2 id="wish-title" tabindex="-1">{ceremony.title}</h2>
    <p class="story">"“{ceremony.story}”"</p>
  </header>
  <div class="portraits" class.family={not ceremony.relatives.is_empty()}>
    <Portrait
      star={ceremony.guest}
      is_guest={true}
      is_met={stage.pool.guest.looks_like(ceremony.guest)}
    />
    for i, relative in ceremony.relatives key i {
      <Portrait star={relative} is_guest={false} is_met={has_relative(stage.pool, relative)}/>
    }
  </div>
  <div class="tally">
    <ArmRow class="wanted" label="The guest wants" star={ceremony.guest}/>
    <GuestRow/>
    <div class="difference">
      for i, line in words.difference(stage.pool.guest, ceremony.guest) key i { <p>{line}</p> }
    </div>
    <RelativeRows wanted={ceremony.relatives}/>
  </div>
  <footer>
    moves = count_of(ceremony.way).with_noun("move", "moves")
    <p class="prize">
      if ceremony.has_pearl {
        <span class="pearl"></span>"A pearl for doing it in {moves}"
      } else {
        "It can be done in {moves}"
      }
    </p>
    if not calendar.is_met { <Help key={calendar.occasion} ceremony={ceremony}/> }
  </footer>
}

view GuestRow() {
  live label = if chosen.body == :guest { "It has" } else { "The guest has" }

  <ArmRow class="present" label={@label} star={stage.pool.guest}/>
}

// The wanted relatives come in the order of their portraits, and then the one that's chosen.
view RelativeRows(wanted: [Star]) {
  <div class="kin">
    for i, relative in wanted key i {
      label = if i == 0 { "A relative wants" } else { "Another wants" }
      <ArmRow class="wanted-kin" label={label} star={relative}/>
    }
    if chosen.body != :guest {
      <ArmRow class="present-kin" label="This relative has" star={chosen.star}/>
    }
  </div>
}

view Help(ceremony: Ceremony) {
  live shown = move_to_show(ceremony, stage.visit)

  <details>
    <summary>"Ask for a hint"</summary>
    <p class="hint">"“{ceremony.hint}”"</p>
    <button
      class="small"
      on.click={
        stage.heed(event)
        host.show_a_move(@shown)
      }
    >
      if @shown.goes_back { "Go back and show me a move" } else { "Show me a move" }
    </button>
  </details>
}

view DayOff() {
  <header>
    <p class="kicker">"No ceremony today"</p>
    <h2 id="wish-title" tabindex="-1">"A Day Off"</h2>
    <p class="story">
      "“Nobody is watching, and the whole larder is open. Make me into something that I've never been.”"
    </p>
  </header>
  <div class="tally"><GuestRow/><RelativeRows wanted={[]}/></div>
  <footer><Share/></footer>
}
