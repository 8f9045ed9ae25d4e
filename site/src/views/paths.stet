// A branch's flight path, with a mark for each tick and a numbered one for each beat.
import ../rules/geometry { Point, pixel }
import ../rules/score { Mark, Score }
import ./drawing { px, xy }

pub view FlightPath(score: Score, branch: Size) {
  <g class="flight {score.grove.branches[branch].variety.name}">
    <path class="arc" d={line_through(score.flights[branch].path)}/>
    <Marks marks={score.marks(branch)}/>
  </g>
}

pub view Marks(marks: [Mark]) {
  <path class="ticks" d={marks.filter(mark => mark.beat is none).map(crossbar).join("")}/>
  for i, mark in marks key i {
    beat = mark.beat else continue
    <g class="beat" transform="translate({px(mark.at.x)} {px(mark.at.y)})">
      <circle r="7.5"/>
      <text>"{beat}"</text>
    </g>
  }
}

pub fn line_through(points: [Point]) -> Text { "M" + points.map(xy).join("L") }

fn crossbar(mark: Mark) -> Text {
  // At the top of a straight rebound, an olive has no heading.
  across = if mark.heading.length() == 0 {
    Point { x: 1, y: 0 }
  } else {
    Point { x: mark.heading.y, y: -mark.heading.x }
  }

  half = across.with_length(4 * pixel)
  "M{xy(mark.at.minus(half))}L{xy(mark.at.plus(half))}"
}
