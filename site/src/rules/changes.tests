import ./geometry { pixels }
import ./olive { Olive }

fn bounces(strikes: [(Size, Int)]) -> List<Bounce> {
  strikes.map(((net, step)) => Bounce { step, net, force: 0, olive: Olive { at: pixels(0, 0) } })
}

test "bounces are paired by their nets, in order" {
  before = bounces([(0, 10), (1, 20), (2, 30), (1, 40)])
  after = bounces([(0, 10), (3, 15), (2, 22), (1, 45)])
  expect changes_between(before, after) == [
    Change { net: 0, fate: :kept },
    Change { net: 1, fate: :shifted(25) },
    Change { net: 2, fate: :shifted(-8) },
    Change { net: 1, fate: :lost },
    Change { net: 3, fate: :added },
  ]
}
