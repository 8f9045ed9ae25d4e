// Snap to ticks.
import test_tabs { css }
import ./rules/samples { duet, grove_with, net_at, stairs, trampoline }
import ./sound/speaker { Speaker }
import ./visits { Ear, note_names, open_grove, saved_grove }

with test_tabs, Speaker = Ear {}

test "Snap to ticks fits each hollow bounce" {
  tab = open_grove(stairs())
  tab.click(css(".lane .name"))
  tab.click("Snap to ticks")
  expect tab.texts(css(".message > *"))
    == ["Snap A4 to beat 2½?", "Later bounces:", "C4: 0.1 ticks later"]
  tab.press("enter")
  expect note_names(tab) == ["A4 on beat 2½", "C4 on beat 3½"]
  expect tab.is_disabled("Snap to ticks")
}

test "Snap to ticks says which note it would lose, and can be canceled" {
  narrow = grove_with([net_at(300, 262, tilt: 45), net_at(440, 310, pitch: 15)])
  tab = open_grove(narrow)
  tab.click(css(".lane .name"))
  tab.click("Snap to ticks")
  expect tab.count(css("button.note")) == 2 and tab.texts(css(".message .badge")) == ["C6: lost"]
  tab.click("Cancel")
  expect saved_grove(tab) == narrow
}

test "Snap to ticks owns up to the bounces that it can't fit" {
  tab = open_grove(trampoline())
  tab.click(css(".lane .name"))
  tab.click("Snap to ticks")
  tab.click("Accept")
  expect tab.has_text(css(".toast"), "{tab.count(css(".hollow"))} bounces couldn't be snapped.")
}

test "Snap to ticks proposes nothing if no bounce can be snapped" {
  tab = open_grove(duet())
  tab.click(css(".kalamata .name"))
  tab.click("Snap to ticks")
  expect tab.has_text(css(".toast"), "1 bounce couldn't be snapped.")
  expect not tab.is_visible("Accept")
}
