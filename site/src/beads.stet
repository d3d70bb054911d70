// Numbers shown as colored beads.
import ./clock { Number }
import ./shapes { Point }
import ./star { bears_arm }

pub view Beads(numbers: [Number]) {
  <span class="beads">
    for i, number in numbers key i {
      <span class="bead" class.web={not bears_arm(number)} style.--number={number}>"{number}"</span>
    }
  </span>
}

// A bead for use inside an SVG picture.
pub view RoundBead(number: Number, at: Point, radius: F64, ...g) {
  <g class="round-bead" style.--number={number} transform="translate({at.text()})" ...>
    <circle r={radius}/>
    <text font-size={radius * 1.15}>"{number}"</text>
  </g>
}
