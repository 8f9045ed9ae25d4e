// The groves that Undo and Redo can go to.
import ./grove { Grove }

// Undo remembers this many steps, as well as those that were promised.
const most_steps = 1000

// One step of Undo or Redo, which leads to `grove`.
pub data Step {
  grove: Grove,
  // The page has told the player that Undo will take this step.
  is_promised: Bool,
  // Another tab's work lies between its two ends.
  crosses_other_tab: Bool = false,
}

// In each list, the nearest step is the last.
pub type History { past: List<Step> = [], future: List<Step> = [] }

pub fn History.new() -> History { History {} }

// The promised groves that Undo can reach, oldest first.
spec fn History.owed(self) -> [Grove] {
  @past.filter(step => step.is_promised).map(step => step.grove)
}

pub fn History.can_undo(self) -> Bool {
  claim if not @owed().is_empty() { result }

  not @past.is_empty()
}

pub fn History.can_redo(self) -> Bool { not @future.is_empty() }

// Adds a step for an edit that replaces `before`.
pub fn History.record(edit self, before: Grove, is_promised: Bool) {
  claim @owed() == if is_promised { old @owed() + [before] } else { old @owed() }

  @future.clear()
  @past.push(Step { grove: before, is_promised })
  if @past.count(step => not step.is_promised) > most_steps { forget_oldest(edit @past) }
}

fn forget_oldest(edit steps: List<Step>) {
  claim identical(
    steps.filter(step => step.is_promised),
    (old steps).filter(step => step.is_promised),
  )

  oldest = steps.find_where(step => not step.is_promised) else return
  _ = steps.remove(oldest)
}

// Another tab has changed the grove. Undo here would erase its work, which only a promise is worth.
pub fn History.give_way(edit self) {
  claim @owed() == old @owed()
  claim @future.is_empty() and every step in @past { step.is_promised }
  claim if @past.last() is some(step) { step.crosses_other_tab }

  @future.clear()
  @past.retain(step => step.is_promised)
  if @past.pop() is some(step) { @past.push(Step { ..step, crosses_other_tab: true }) }
}

pub fn History.undo(edit self, current: Grove) -> Step? {
  // A promised grove only leaves the history by being brought back.
  claim (result is none) == old @past.is_empty()
  claim old @owed()
    == if result is some(step) and step.is_promised { @owed() + [step.grove] } else { @owed() }

  claim if result is not none { @future.last()?.grove == current }

  step = try @past.pop()
  @future.push(Step { ..step, grove: current })
  step
}

pub fn History.redo(edit self, current: Grove) -> Grove? {
  claim result == (old @future).last()?.grove
  claim @owed() == old @owed() or @owed() == old @owed() + [current]

  step = try @future.pop()
  @past.push(Step { ..step, grove: current })
  step.grove
}
