// The outlines that a star is drawn from, as SVG paths. Each shape points straight up.

pub data Point { x: F64 = 0.0, y: F64 = 0.0 }
pub Point is vector

pub fn Point.text(self) -> Text { "{@x.to_fixed(1)} {@y.to_fixed(1)}" }

// The point that's some way from the middle, at an angle in degrees clockwise from the top.
pub fn polar(radius: F64, degrees: F64) -> Point {
  Point { x: radius * degrees.to_radians().sin(), y: -radius * degrees.to_radians().cos() }
}

// A curve that runs from the first point to the last, and is pulled toward the ones between.
fn curve(points: [Point]) -> Text {
  var path = points[0].text()
  for i in 1..points.size - 1 {
    halfway = (points[i] + points[i + 1]) / 2.0
    path.add(" Q {points[i].text()} {halfway.text()}")
  }

  "{path} L {points[points.size - 1].text()}"
}

// A slice's outer edge, which sinks by `dip` in the middle.
fn rim(radius: F64, width: F64, dip: F64) -> Text {
  steps = 6 + (width / 8.0).to_int_clamped(0, 45)
  curve(List.filled_by(steps + 1, i => {
    across = 2.0 * F64(i) / F64(steps) - 1.0
    polar(radius - dip * (1.0 - across * across), across * width / 2.0)
  }))
}

pub fn sector(radius: F64, width: F64, dip: F64) -> Text { "M 0 0 L {rim(radius, width, dip)} Z" }

// A point on the line down the middle of an arm, with the arm's heading and half its width there.
pub data Joint { at: Point, heading: F64, girth: F64 }

fn Joint.side(self, share: F64) -> Point { @at + polar(@girth * share, @heading + 90.0) }

// An arm's joints, from its base at the origin out to its tip.
pub fn spine(length: F64, base: F64, bend: F64) -> List<Joint> {
  steps = 14
  var joints = List<Joint>(), at = Point {}
  for i in 0..=steps {
    along = F64(i) / F64(steps)
    left = 1.0 - along
    heading = bend * 135.0 * along.pow(2.4)
    girth = base * (0.7 * left.pow(0.95) + 0.19 * left.powi(7) + 0.11)
    joints.push(Joint { at, heading, girth })
    at = at + polar(length / F64(steps), heading)
  }

  joints
}

// A point beyond a joint, which rounds off an outline's tip.
fn Joint.ahead(self, share: F64) -> Point { @at + polar(@girth * share, @heading) }

// Out along one side of an arm, round its tip and back, at a share of its width.
fn sides(joints: [Joint], share: F64) -> List<Point> {
  out = joints.map(joint => joint.side(-share))
  back = joints.reversed().map(joint => joint.side(share))
  out + [joints[joints.size - 1].ahead(share * 1.6)] + back
}

pub fn arm_outline(joints: [Joint]) -> Text { "M {curve(sides(joints, 1.0))}" }

// The stripe down an arm's middle, which is round at both ends.
pub fn ridge(joints: [Joint]) -> Text {
  heel = joints[1].at * 0.7
  across = Point { x: joints[2].girth * 0.58 }
  "M {curve([heel, heel - across] + sides(joints[2..], 0.58) + [heel + across, heel])}"
}

// A row of round spots down an arm, as one path.
pub fn spots(joints: [Joint], offset: F64, share: F64) -> Text {
  var path = ""
  for joint in joints[2..joints.size - 1] {
    size = min(joint.girth * share, joints[1].at.y.abs() * 0.38)
    (left, right) = (joint.side(offset) - Point { x: size }, joint.side(offset) + Point { x: size })
    turn = "A {size.to_fixed(1)} {size.to_fixed(1)} 0 0 0"
    path.add("M {left.text()} {turn} {right.text()} {turn} {left.text()} ")
  }

  path
}
