// The groves that Undo and Redo can go to.
import ./grove { Grove }

// Undo remembers this many entries, as well as those that were promised.
const most_entries = 1000

// What one press of Undo or Redo leads to.
pub data Entry {
  grove: Grove,
  // The page has told the player that Undo will bring this grove back.
  is_promised: Bool,
  // Another tab's work lies between this grove and the one that's left for it.
  crosses_other_tab: Bool = false,
}

// In each list, the nearest entry is the last.
pub type History { past: List<Entry> = [], future: List<Entry> = [] }

pub fn History.new() -> History { History {} }

// The promised groves that Undo can reach, oldest first.
spec fn History.owed(self) -> [Grove] {
  @past.filter(entry => entry.is_promised).map(entry => entry.grove)
}

pub fn History.can_undo(self) -> Bool {
  claim if not @owed().is_empty() { result }

  not @past.is_empty()
}

pub fn History.can_redo(self) -> Bool { not @future.is_empty() }

// Adds an entry for an edit that replaces `before`.
pub fn History.record(edit self, before: Grove, is_promised: Bool) {
  claim @owed() == if is_promised { old @owed() + [before] } else { old @owed() }

  @future.clear()
  @past.push(Entry { grove: before, is_promised })
  if @past.count(entry => not entry.is_promised) > most_entries { forget_oldest(edit @past) }
}

fn forget_oldest(edit entries: List<Entry>) {
  claim identical(
    entries.filter(entry => entry.is_promised),
    (old entries).filter(entry => entry.is_promised),
  )

  oldest = entries.find_where(entry => not entry.is_promised) else return
  _ = entries.remove(oldest)
}

// Another tab has changed the grove. Undo here would erase its work, which only a promise is worth.
pub fn History.give_way(edit self) {
  claim @owed() == old @owed()
  claim @future.is_empty() and every entry in @past { entry.is_promised }
  claim if @past.last() is some(entry) { entry.crosses_other_tab }

  @future.clear()
  @past.retain(entry => entry.is_promised)
  if @past.pop() is some(entry) { @past.push(Entry { ..entry, crosses_other_tab: true }) }
}

pub fn History.undo(edit self, current: Grove) -> Entry? {
  // A promised grove only leaves the history by being brought back.
  claim (result is none) == old @past.is_empty()
  claim old @owed()
    == if result is some(entry) and entry.is_promised { @owed() + [entry.grove] } else { @owed() }

  claim if result is not none { @future.last()?.grove == current }

  entry = try @past.pop()
  @future.push(Entry { ..entry, grove: current })
  entry
}

pub fn History.redo(edit self, current: Grove) -> Grove? {
  claim result == (old @future).last()?.grove
  claim @owed() == old @owed() or @owed() == old @owed() + [current]

  entry = try @future.pop()
  @past.push(Entry { ..entry, grove: current })
  entry.grove
}
