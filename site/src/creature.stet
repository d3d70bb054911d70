// Draws a star round the origin. Its colors are in creature.css.
import ./figure { Figure, Slice }
import ./shapes { arm_outline, polar, ridge, sector, spine, spots }
import ./star { Curl }

// The children are its face, which is drawn to a radius of 50.
pub view Creature(figure: Figure, children: view()) {
  <g class="creature" class.crowded={figure.is_crowded()}>
    // In a crowded star the flesh all goes underneath, or it would cover the edge of the numeral
    // before it.
    if figure.is_crowded() {
      <g>
        for i, slice in figure.slices key i {
          <InPlace slice={slice}><Flesh figure={figure} slice={slice}/></InPlace>
        }
      </g>
    }
    for i, slice in figure.slices key i {
      <InPlace slice={slice}>
        if not figure.is_crowded() { <Flesh figure={figure} slice={slice}/> }
        if slice.curl is some(curl) { <Arm figure={figure} slice={slice} curl={curl}/> }
        <Numeral figure={figure} slice={slice} place={i}/>
      </InPlace>
    }
    <g transform="scale({min(figure.radius / 145.0, 1.4)})">
      <circle class="head" r="50"/>
      children()
    </g>
  </g>
}

view InPlace(slice: Slice, children: view()) {
  <g
    style.--number={slice.number}
    opacity={slice.opacity}
    transform="translate({slice.drift.text()}) rotate({slice.middle()})"
  >
    <g class="slice" class.loose={slice.is_loose}>children()</g>
  </g>
}

view Flesh(figure: Figure, slice: Slice) {
  live is_web = slice.curl is none
  live dip = if @is_web { min(figure.radius * slice.width() / 260.0, 9.0) } else { 0.0 }

  <path class="flesh" class.web={@is_web} d={sector(figure.radius, slice.width(), @dip)}/>
}

view Numeral(figure: Figure, slice: Slice, place: Int) {
  live is_web = slice.curl is none
  live size = figure.numeral_size() * slice.presence.sqrt() * if @is_web { 0.82 } else { 1.0 }
  live growth = figure.large_numeral_size(is_web: false) - figure.numeral_size()

  <text
    class="numeral"
    font-size={@size}
    style.--large-size="{figure.large_numeral_size(@is_web) * slice.presence.sqrt()}px"
    style.--large-inset="{@growth * 0.72 + F64(figure.numeral_ring(place)) * 32.0}px"
    transform="translate(0 {12.0 + figure.numeral_size() * 0.72 - figure.radius}) rotate({-slice.middle()})"
  >
    "{slice.number}"
  </text>
}

view Arm(figure: Figure, slice: Slice, curl: Curl) {
  // In a tiny star, one slice may be most of the body, and its arm is narrower than that.
  live corner = polar(figure.radius, min(slice.width() / 2.0, 27.0))
  live joints = spine(figure.arm_length() * slice.growth, @corner.x, slice.bend)

  <g transform="translate(0 {@corner.y})">
    <g class="arm {curl.name}" data-arm="{slice.number} {curl.name}">
      <path class="skin" d={arm_outline(@joints)}/>
      <path class="ridge" d={ridge(@joints)}/>
      <path class="spots" d={spots(@joints, 0.0, 0.2)}/>
      <path class="freckles" d={spots(@joints, 0.78, 0.07) + spots(@joints, -0.78, 0.07)}/>
    </g>
  </g>
}

pub view ChildFace() {
  <Eye x={-17.0}/>
  <Eye x={17.0}/>
  <path class="mouth" d="M -9 17 Q 0 26 9 17"/>
}

pub view GuestFace(is_eager: Bool = false) {
  <Eye x={-17.0}/>
  <Eye x={17.0}/>
  <path class="monocle" d="M 32 -6 A 15 15 0 1 0 32 -5.9 M 30 2 Q 42 22 22 40"/>
  if is_eager {
    <ellipse class="pupil" cy="21" rx="6" ry="7"/>
  } else {
    <path class="mouth" d="M -10 17 Q 0 25 10 17"/>
  }
  <path class="bow" d="M 0 46 L -19 36 Q -23 46 -19 56 Z M 0 46 L 19 36 Q 23 46 19 56 Z"/>
  <circle class="bow" cy="46" r="5"/>
}

view Eye(x: F64) {
  <g transform="translate({x} -6)">
    <g class="eye">
      <ellipse class="pupil" rx="7.5" ry="9"/>
      <circle class="glint" cx="2.4" cy="-3.4" r="2.8"/>
    </g>
  </g>
}
