import test_tabs { css }
import ./rules/samples { Placement, tangled_grove }
import ./sound/speaker { Speaker }
import ./visits { Ear, note_names, open_grove, saved_grove }

with test_tabs, Speaker = Ear {}

test "however nets are fitted, each note that's lost or added is listed before anything is saved" (
  placements: [Placement; 3],
  is_snap: Bool,
  is_plain: Bool,
) {
  grove = tangled_grove(placements)
  tab = open_grove(grove)
  notes = css(".kalamata button.note")
  before = tab.texts(notes)
  if before.is_empty() { return }

  if is_plain { tab.press_in("Keep later notes", "space") }
  if is_snap {
    tab.focus(css("#branch-0"))
    if tab.is_enabled("Snap to ticks") { tab.press_in("Snap to ticks", "enter") }
  } else {
    tab.press_in(css(".kalamata button.note:first-of-type"), "right")
  }

  expect saved_grove(tab) == grove
  if not tab.is_visible("Hear it first") { return }

  lost = tab.texts(css(".badge.danger")).map(badge => badge.replace(": lost", ""))
  added = tab.texts(css(".badge.success")).map(badge => badge.replace(": new", ""))
  slid = tab.count(css(".preview .hammock"))
  tab.press_in("Accept", "enter")
  expect (tab.texts(notes) + lost).sorted() == (before + added).sorted()

  var moved = 0
  for i, net in saved_grove(tab).nets {
    if net != grove.nets[i] { moved += 1 }
  }

  expect moved == slid
}

type Key = left | right | up | down | delete

test "whichever keys are pressed on a note or a tick, Accept saves just what's shown" (
  placements: [Placement; 3],
  writing_tick: u8?,
  keys: [Key; 3],
) {
  set_time_limit(120s)
  grove = tangled_grove(placements)
  tab = open_grove(grove)
  others = note_names(tab, lane: "picual")
  if writing_tick is some(tick) {
    tab.focus("Write a note for Kalamata")
    for _ in 0..3 + tick % 6 { tab.press("right") }
    tab.press("enter")
  } else if not note_names(tab).is_empty() {
    tab.focus(css(".kalamata button.note:last-of-type"))
  }

  for key in keys { tab.press(key.name) }
  expect saved_grove(tab) == grove
  if not tab.is_visible("Every other note is kept.") { return }

  shown = tab.texts(css(".kalamata .note:not(.leaving)"))
  drawn = tab.count(css(".preview > .hammock"))
  arc = (tab.attribute(css(".new-arc"), "d") else "no arc").replace("M", "L")
  tab.press_in("Accept", "enter")
  expect tab.texts(css(".kalamata .note")).sorted() == shown.sorted()
  expect note_names(tab, lane: "picual") == others
  expect saved_grove(tab).nets.count(net => not grove.nets.has(net)) == drawn
  expect (tab.attribute(css(".kalamata .arc"), "d") else "").replace("M", "L").ends_with(arc)
  tab.press("ctrl+z")
  expect saved_grove(tab) == grove
}
