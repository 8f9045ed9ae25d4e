// What a move would do to the bounces that come after it.
import ./flight { Bounce }

pub type Fate = kept | shifted(steps: Int) | lost | added

pub data Change { net: Size, fate: Fate }

// Has a change for each old bounce, in order, and then one for each new bounce that's left over. A
// bounce is taken to be the same one if it's on the same net.
pub fn changes_between(before: [Bounce], after: [Bounce]) -> List<Change> {
  // No bounce goes unmentioned, or is mentioned twice.
  claim result.count(change => change.fate != :added) == before.size
  claim result.count(change => change.fate != :lost) == after.size

  var unmatched: List<Bounce> = after
  var changes = List<Change>()
  for bounce in before {
    var fate = Fate.lost
    if unmatched.find_where(other => other.net == bounce.net) is some(index) {
      delay = unmatched.remove(index).step - bounce.step
      fate = if delay == 0 { :kept } else { :shifted(delay) }
    }

    changes.push(Change { net: bounce.net, fate })
  }

  for bounce in unmatched { changes.push(Change { net: bounce.net, fate: :added }) }
  changes
}
