import test_tabs { css }
import ./rules/samples { Placement, tangled_grove }
import ./sound/speaker { Speaker }
import ./visits { Ear, open_grove, saved_grove }

with test_tabs, Speaker = Ear {}

test "however nets are fitted, each note that's lost or added is listed before anything is saved" (
  placements: [Placement; 3],
  is_snap: Bool,
  is_plain: Bool,
) {
  grove = tangled_grove(placements)
  tab = open_grove(grove)
  notes = css(".kalamata button.note")
  before = tab.texts(notes)
  if before.is_empty() { return }

  if is_plain { tab.press_in("Keep later notes", "space") }
  if is_snap {
    tab.focus(css("#branch-0"))
    if tab.is_enabled("Snap to ticks") { tab.press_in("Snap to ticks", "enter") }
  } else {
    tab.press_in(css(".kalamata button.note:first-of-type"), "right")
  }

  expect saved_grove(tab) == grove
  if not tab.is_visible("Hear it first") { return }

  lost = tab.texts(css(".badge.danger")).map(badge => badge.replace(": lost", ""))
  added = tab.texts(css(".badge.success")).map(badge => badge.replace(": new", ""))
  slid = tab.count(css(".preview .hammock"))
  tab.press_in("Accept", "enter")
  expect (tab.texts(notes) + lost).sorted() == (before + added).sorted()

  var moved = 0
  for i, net in saved_grove(tab).nets {
    if net != grove.nets[i] { moved += 1 }
  }

  expect moved == slid
}
