import ./samples { Placement, tangled_grove }
import ./tunes { presets }

fn check_hanging(score: Score, branch: Size) {
  grown = Score(with_net_under(score, branch) else panic("no net was hung"))
  for i, was in score.flights {
    now = grown.flights[i].bounces
    expect now[..was.bounces.size] == was.bounces
    expect now.size <= was.bounces.size + if i == branch { 1 } else { 0 }
  }
}

test "hanging a net keeps every note of the page's own tunes" {
  score = Score(presets[each(0..presets.size)].1)
  for branch in 0..score.flights.size { check_hanging(score, branch) }
}

test "hanging a net keeps every note of a tangled grove" (placements: [Placement; 6]) {
  check_hanging(Score(tangled_grove(placements)), 0)
}
