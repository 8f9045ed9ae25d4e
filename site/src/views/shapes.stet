// The things in the grove: branches, nets and olives.
import ../rules/grove { Branch, Net }
import ../rules/tuning { length_of }
import ./drawing { leaf, px }

// A branch is drawn from its tip. `ripeness` goes from 0 to 1 as its next olive grows.
pub view Bough(branch: Branch, ripeness: F64) {
  live side = if branch.x < 540 { -1 } else { 1 }
  live rise = F64(branch.y)

  <g class="bough {branch.variety.name}" transform="translate({branch.x} {branch.y})">
    <g transform="translate(0 -9) scale({@side} 1)">
      <path class="wood" d="M-1 0Q18 {-0.7 * @rise} 122 {-@rise}h24Q22 {-0.66 * @rise} 1 0Z"/>
      <path class="leaves pale" d={leaves(@rise, 172.0)}/>
      <path class="leaves" d={leaves(@rise, 58.0)}/>
    </g>
    <circle class="highlight" r="10"/>
    <g transform="scale({0.45 + 0.55 * ripeness})"><Fruit/></g>
  </g>
}

// A row of leaves down one side of a branch's curve.
fn leaves(rise: F64, degrees: F64) -> Text {
  List
    .filled_by(8, i => {
      along = 0.05 + F64(i) * 0.115
      x = 40.0 * along + 92.0 * along * along
      y = -rise * (1.36 * along - 0.36 * along * along)
      leaf(x, y, degrees + 45.0 * along + F64(i * 7 % 3) * 9.0, 27.0 + 12.0 * along)
    })
    .join("")
}

pub view Fruit() {
  <ellipse class="fruit" rx="7" ry="9.5"/>
  <ellipse class="shine" cx="-2.4" cy="-3.2" rx="1.7" ry="3"/>
}

// A net is drawn level and then tilted. `give` is how far an olive has pushed its cord down.
pub view Hammock(net: Net, label: Str, give: F64 = 0.0) {
  live half = F64(length_of(net.pitch)) / 2.0
  live belly = 16.0 + @half / 5.0

  <g
    class="hammock"
    transform="translate({px(net.middle.x)} {px(net.middle.y)}) rotate({net.tilt})"
  >
    <path class="highlight" d="M{-@half} 0H{@half}"/>
    <path class="bag" d="M{-@half} 0Q0 {give * 2.0} {@half} 0Q0 {@belly + give * 2.0} {-@half} 0"/>
    <path class="mesh" d={mesh(@half, @belly, give)}/>
    <path class="cord" d="M{-@half} 0Q0 {give * 2.0} {@half} 0"/>
    <circle class="knot" cx={-@half} r="4"/>
    <circle class="knot" cx={@half} r="4"/>
    <text transform="translate(0 {@belly / 2.0 + 13.0}) rotate({-net.tilt})">{label}</text>
  </g>
}

// Two threads that zigzag between the cord and the bottom of the bag.
fn mesh(half: F64, belly: F64, give: F64) -> Text {
  knots = (half / 4.5).to_int_clamped(4, 40)
  var threads = ""
  for thread in 0..2 {
    threads.add("M{-half} 0")
    for knot in 1..=knots {
      across = F64(knot * 2) / F64(knots) - 1.0
      depth = if knot % 2 == thread { give } else { give + belly / 2.0 }
      threads.add("L{(across * half).round_to(1)} {(depth * (1.0 - across * across)).round_to(1)}")
    }
  }

  threads
}
