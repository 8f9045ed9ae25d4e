// What a move would do to the bounces that come after it.
import ./flight { Bounce }

pub type Fate = kept | shifted(steps: Int) | lost | added

pub data Change { net: Size, fate: Fate }

// Has a change for each old bounce, in order, and then one for each new bounce that's left over. A
// bounce is taken to be the same one if it's on the same net.
pub fn changes_between(before: [Bounce], after: [Bounce]) -> List<Change> {
  // No bounce goes unmentioned, or is mentioned twice.
  claim result.count(change => change.fate != :added) == before.size
  claim result.count(change => change.fate != :lost) == after.size

  // Each old bounce has its own change, which is true of the new flight.
  claim every i, was in before {
    result[i].net == was.net and is_true_of(result[i].fate, was, after)
  }

  // A net loses a bounce only if it now has fewer, and gains one only if it has more.
  claim every change in result {
    (was, now) = (strikes(before, change.net), strikes(after, change.net))
    (change.fate != :lost or now < was) and (change.fate != :added or now > was)
  }

  var unmatched: List<Bounce> = after
  var changes = List<Change>()
  for at, bounce in before {
    invariant changes.size == at
    invariant every left in unmatched { after.has(left) }
    invariant every net: Size {
      strikes(unmatched, net) == max(strikes(after, net) - strikes(before[..at], net), 0)
    }

    invariant every change in changes {
      change.fate != :added
        and (change.fate != :lost or strikes(after, change.net) < strikes(before[..at], change.net))
    }

    var fate = Fate.lost
    if unmatched.find_where(other => other.net == bounce.net) is some(index) {
      delay = unmatched.remove(index).step - bounce.step
      fate = if delay == 0 { :kept } else { :shifted(delay) }
    }

    changes.push(Change { net: bounce.net, fate })
  }

  for bounce in unmatched { changes.push(Change { net: bounce.net, fate: :added }) }
  changes
}

spec fn is_true_of(fate: Fate, was: Bounce, after: [Bounce]) -> Bool {
  match fate {
    :kept => any now in after { now.net == was.net and now.step == was.step }
    :shifted(steps) => steps != 0
      and any now in after { now.net == was.net and now.step == was.step + steps }
    :lost => true
    :added => false
  }
}

spec fn strikes(bounces: [Bounce], net: Int) -> Int { bounces.count(bounce => bounce.net == net) }
