// Why a rewrite is refused. A rewrite changes which notes a lane has, by writing, retuning or
// erasing one, or by transposing them all.
import ./promises { is_shared }
import ./score { Score }

pub table RewriteRefusal | words: Str {
  no_olive               | "No olive is in the air then."
  full_grove             | "The grove is full, with 32 nets."
  busy_net               | "Its net plays another bounce too."
  shared_net             | "Another branch plays one of its nets too."
  no_way                 | "No way was found that keeps every other note."
}

// What has to be true for `busy_net`.
pub spec fn plays_another(score: Score, branch: Int, bounce: Int) -> Bool {
  net = score.flights[branch].bounces[bounce].net
  any other, flight in score.flights {
    any i, it in flight.bounces { it.net == net and (other != branch or i != bounce) }
  }
}

// What has to be true for `shared_net`.
pub spec fn shares_a_net(score: Score, branch: Int) -> Bool {
  any bounce in score.flights[branch].bounces { is_shared(score, branch, bounce.net) }
}
