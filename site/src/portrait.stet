// Two small ways to show a body: as a picture, and as a row of its arms.
import icons { Icon }
import ./creature { ChildFace, Creature, GuestFace }
import ./figure { Figure, bend_of, top_place }
import ./shapes { arm_outline, spine }
import ./star { Arm, Star, turned }
import ./words

pub view Portrait(star: Star, is_guest: Bool, is_met: Bool) {
  live figure = Figure.of(star).miniature()
  live reach = @figure.reach() + 12.0

  <figure class="portrait" class.met={is_met}>
    <svg
      viewBox="{-@reach} {-@reach} {2.0 * @reach} {2.0 * @reach}"
      role="img"
      aria-label="A star whose numbers run {words.spaced(star.ring)}"
    >
      <Creature figure={@figure}>
        if is_guest { <GuestFace/> } else { <ChildFace/> }
      </Creature>
    </svg>
    <figcaption>
      if is_guest { "The guest" } else { "A relative" }
      if is_met {
        <Icon name={icons.check}/><span class="sr-only">" matches"</span>
      }
    </figcaption>
  </figure>
}

// The arms clockwise from the top.
pub view ArmRow(label: Str, star: Star, ...div) {
  live arms = Star(turned(star.ring, top_place(star))).arms()

  <div ...>
    <h3>"{label} {@arms.size.with_noun("arm", "arms")}"</h3>
    <ol class="arm-row">
      for i, arm in @arms key i { <li><ArmSign arm={arm}/></li> }
    </ol>
  </div>
}

pub view ArmSign(arm: Arm) {
  <span class="arm-sign {arm.curl.name}" style.--number={arm.number}>
    <svg viewBox="-16 -32 32 33" aria-hidden="true">
      <path
        d={arm_outline(
          spine(if arm.curl == :straight { 30.0 } else { 37.0 }, 9.0, bend_of(arm.curl))
        )}
      />
    </svg>
    "{arm.number}"
    if arm.curl != :plain { <span class="sr-only">" {arm.curl.name}"</span> }
  </span>
}
