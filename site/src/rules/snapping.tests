import ./grove { Branch }
import ./samples { grove_with, net_at, stairs }

fn steps(score: Score) -> List<Int> { score.flights[0].bounces.map(bounce => bounce.step) }

test "each hollow bounce is snapped to the nearer tick" {
  expect steps(Score(stairs())) == [100, 158]
  expect steps(snapped(Score(stairs()), 0)) == [96, 160]
}

test "a bounce is snapped to the farther tick if there's no room at the nearer" {
  low = Score(grove_with([net_at(300, 455, tilt: 45)]))
  expect steps(low) == [154]
  expect steps(snapped(low, 0)) == [144]
}

test "a bounce that can't be snapped doesn't hold up the next" {
  var pair = grove_with([net_at(300, 250, tilt: 45), net_at(460, 310, pitch: 15)])
  pair.branches.push(Branch { x: 330, y: 200, variety: :picual })
  expect steps(Score(pair)) == [100, 158]
  expect steps(snapped(Score(pair), 0)) == [100, 160]
}
