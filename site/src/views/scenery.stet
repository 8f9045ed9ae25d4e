// The hillside behind the nets. It's a picture of its own, so that it isn't repainted for each
// frame, and it runs far past the grove's edges to fill a window of any shape.
import random
import ../rules/grove { height, terrace_levels, terrace_width, width }
import ./drawing { leaf }

// Each tree's x, the y of its foot, and its size.
const trees: List<(Int, Int, F64)> = [
  (-420, 470, 1.0), (-230, 470, 1.2), (-70, 470, 0.9), (84, 470, 1.15), (268, 492, 0.95),
  (452, 514, 1.05), (640, 536, 0.85), (806, 558, 1.0), (1002, 578, 0.9), (1190, 578, 1.1),
  (1400, 578, 0.95),
]

const cypresses: List<(Int, Int)> = [(112, 368), (274, 384), (290, 388), (690, 494), (706, 497)]

pub view Scenery() {
  <svg
    class="scenery"
    viewBox="0 0 {width} {height}"
    preserveAspectRatio="xMidYMin meet"
    aria-hidden="true"
  >
    <Sky/>
    <Coast/>
    for i, (x, y, size) in trees key i { <Tree x={x} y={y} size={size} seed={i}/> }
    <Terraces/>
    <path class="canopy far" d={canopy(1, 20.0)}/>
    <path class="canopy near" d={canopy(2, 8.0)}/>
    <Outskirts/>
  </svg>
}

// A wide window shows more hillside than nets can be hung in, and this puts that in the shade.
view Outskirts() {
  <linearGradient id="shade" gradientUnits="userSpaceOnUse" x1={-width / 2} x2={width * 3 / 2}>
    <stop offset="0" stop-opacity="0.7"/>
    <stop offset="0.25" stop-opacity="0"/>
    <stop offset="0.75" stop-opacity="0"/>
    <stop offset="1" stop-opacity="0.7"/>
  </linearGradient>
  <rect x="-2000" width="5000" height="2000" fill="url(#shade)"/>
}

view Sky() {
  <linearGradient id="sky" gradientUnits="userSpaceOnUse" x1="0" y1="0" x2="0" y2="420">
    <stop class="zenith" offset="0"/>
    <stop class="midsky" offset="0.62"/>
    <stop class="horizon" offset="1"/>
  </linearGradient>
  <radialGradient id="halo">
    <stop class="halo" offset="0" stop-opacity="0.55"/>
    <stop class="halo" offset="1" stop-opacity="0"/>
  </radialGradient>
  <rect x="-2000" width="5000" height="420" fill="url(#sky)"/>
  <path class="stars" d={stars()}/>
  <g class="sun"><circle r="150" fill="url(#halo)"/><circle class="disc" r="34"/></g>
  <path
    class="clouds"
    d="M60 190h150M120 208h160M640 150h120M600 167h110M1130 230h170M-300 140h190"
  />
}

view Coast() {
  <rect class="sea" x="-2000" y="410" width="5000" height="400"/>
  <path class="glints" d="M860 422h90M885 434h70M850 447h50M915 459h44M1020 440h36M1120 470h60"/>
  <path
    class="hill far"
    d="M-2000 380Q-900 250-300 330Q-80 270 110 310T400 350T800 414Q760 440 860 520L400 600H-2000Z"
  />
  <path class="village" d="M150 372v-22l12-7 12 7v8h8v-30l6-9 6 9v26l14-6 14 8v8l10-4 12 6v22Z"/>
  <path
    class="hill near"
    d="M-2000 420Q-700 340-200 390Q20 345 220 372T560 450T960 530T3000 570V700H-2000Z"
  />
  <path
    class="furrows"
    d="M-600 410Q-400 400-200 416Q20 372 210 398T520 468M-600 436Q-400 426-200 442Q20 400 200 424T470 486"
  />
  for (x, y) in cypresses key x {
    <path class="cypress" d="M{x} {y}c-10-6-6-26 0-44c6 18 10 38 0 44"/>
  }
}

view Tree(x: Int, y: Int, size: F64, seed: Int) {
  <g transform="translate({x} {y}) scale({if seed % 2 == 0 { size } else { -size }} {size})">
    <path
      class="trunk"
      d="M-9 2q9-12 2-22q-4-8-15-16l4-2q12 6 17 14q3-10 14-17l3 3q-12 12-10 22q1 10 6 18Z"
    />
    <path
      class="crown"
      d="M-30-30a15 14 0 0 1-4-26a20 17 0 0 1 32-12a19 16 0 0 1 33 11a15 14 0 0 1-2 27q-14 3-27-5q-16 9-32 5"
    />
    <path class="foliage" d={foliage(seed)}/>
  </g>
}

view Terraces() {
  <pattern id="stones" width="58" height="26" patternUnits="userSpaceOnUse">
    <rect class="mortar" width="58" height="26"/>
    <path class="stone" d="M6 6.5h12M30 6.5h3M45 6.5h7M-4 19.5h9M17 19.5h6M35 19.5h7M54 19.5h9"/>
  </pattern>

  // Olives land on the first row. The others step down toward the viewer.
  for row in 0..8 {
    <g transform="translate({row * -70} {row * 54})">
      <path class="grass" d="{ground_line()}V2000H-2000Z"/>
      <path fill="url(#stones)" transform="translate(-8 20)" d="{ground_line()}V2000H-2000Z"/>
      <path class="turf" d={ground_line()}/>
    </g>
  }
}

fn ground_line() -> Text {
  var line = "M-2000 {terrace_levels[0]}"
  for i, level in terrace_levels { line.add("H{i * terrace_width}V{level}") }
  line + "H3000"
}

fn stars() -> Text {
  var rng = random.new(7)
  List.filled_by(260, _ => "M{rng.between(-700, 1800)} {rng.below(340)}h.1").join("")
}

fn foliage(seed: Int) -> Text {
  var rng = random.new(seed)
  List
    .filled_by(
      46,
      _ => leaf(rng.float() * 68.0 - 34.0, rng.float() * 30.0 - 64.0, rng.float() * -180.0, 11.0),
    )
    .join("")
}

// The leaves along the top of the picture, from which the branches hang.
fn canopy(seed: Int, depth: F64) -> Text {
  var rng = random.new(seed), leaves = ""
  for x in -900..2000 by 4 {
    reach = depth * (1.0 + (F64(x) / 70.0).sin() * 0.8)
    leaves.add(leaf(F64(x), rng.float() * reach - 14.0, 25.0 + rng.float() * 130.0, 32.0))
  }

  leaves
}
