// The groves that Undo and Redo can go to.
import ./grove { Grove }

pub const most_steps = 1000

// One step of Undo or Redo, which leads to `grove`.
pub data Step {
  grove: Grove,
  // The page has told the player that Undo will take this step.
  is_promised: Bool,
}

// In each list, the nearest step is the last.
pub type History { past: List<Step> = [], future: List<Step> = [] }

pub fn History.new() -> History { History {} }

// The promised groves that Undo can reach, oldest first.
spec fn History.owed(self) -> [Grove] {
  @past.filter(step => step.is_promised).map(step => step.grove)
}

pub fn History.can_undo(self) -> Bool {
  claim if not @owed().is_empty() { result }

  not @past.is_empty()
}

pub fn History.can_redo(self) -> Bool { not @future.is_empty() }

// Adds a step for an edit that replaces `before`.
pub fn History.record(edit self, before: Grove, is_promised: Bool) {
  claim @owed() == if is_promised { old @owed() + [before] } else { old @owed() }

  @future.clear()
  @past.push(Step { grove: before, is_promised })
  if @past.size > most_steps { _ = @past.remove(0) }
}

// Another tab has changed the grove, and Undo here would erase its work.
pub fn History.give_way(edit self) {
  claim @owed() == old @owed()

  @past.clear()
  @future.clear()
}

pub fn History.undo(edit self, current: Grove) -> Step? {
  // A promised grove only leaves the history by being brought back.
  claim (result is none) == old @past.is_empty()
  claim old @owed()
    == if result is some(step) and step.is_promised { @owed() + [step.grove] } else { @owed() }

  step = try @past.pop()
  @future.push(Step { ..step, grove: current })
  step
}

pub fn History.redo(edit self, current: Grove) -> Grove? {
  claim @owed() == old @owed() or @owed() == old @owed() + [current]

  step = try @future.pop()
  @past.push(Step { ..step, grove: current })
  step.grove
}
