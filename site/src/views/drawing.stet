// Turns the rules' points into SVG's coordinates.
import ../rules/geometry { Point, pixel }

pub fn px(units: Int) -> F64 { F64(units) / F64(pixel) }

pub fn xy(point: Point) -> Text { "{px(point.x)} {px(point.y)}" }

// The outline of a narrow leaf that grows from (x, y).
pub fn leaf(x: F64, y: F64, degrees: F64, length: F64) -> Text {
  dx = length * degrees.to_radians().cos()
  dy = length * degrees.to_radians().sin()
  (bulge_x, bulge_y) = (dx / 2.0 - dy / 4.5, dy / 2.0 + dx / 4.5)
  "M{pair(x, y)}q{pair(bulge_x, bulge_y)} {pair(dx, dy)}q{pair(-bulge_x, -bulge_y)} {pair(-dx, -dy)}"
}

fn pair(x: F64, y: F64) -> Text { "{x.round_to(1)} {y.round_to(1)}" }
