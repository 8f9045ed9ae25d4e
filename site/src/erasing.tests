import test_tabs { css, open_tab }
import ./rules/samples { duet }
import ./rules/tunes { presets }
import ./sound/speaker { Speaker }
import ./visits { Ear, expect_same_backing, melody, message, open_grove, saved_grove }

with test_tabs, Speaker = Ear {}

test "Delete on a note proposes taking down its net, and keeps the other notes" {
  tab = open_tab("/")
  key = each("delete", "backspace")
  tab.press_in("C5 on beat 3½", key)
  tab.reload()
  tab.press_in("C5 on beat 3½", key)
  expect message(tab) == "Erase C5 on beat 3½? Every other note is kept."
  expect tab.texts(css(".taken-down")) == ["C5"] and tab.texts(css(".leaving")) == ["C5"]
  rehung = tab.count(css(".preview > .hammock"))

  tab.click("Accept")
  expect melody(tab) == "E4 1, G4 2½, A4 5, G4 6½, D4 7½" and tab.count(css(".net")) == 10
  expect_same_backing(tab)
  expect saved_grove(tab).nets.count(net => not presets[0].1.nets.has(net)) == rehung
  expect tab.count(css(".net.selected")) == 0
  tab.click("Undo")
  expect saved_grove(tab) == presets[0].1
}

test "a finger erases a note" {
  tab = open_tab("/")
  for target in ["D4 on beat 7½", "Erase", "Accept"] { tab.tap(target) }
  expect melody(tab) == "E4 1, G4 2½, C5 3½, A4 5, G4 6½"
}

test "while an erasure is heard, each of the other nets is drawn as itself" {
  tab = open_tab("/")
  tab.set_frame_rate(2)
  tab.press_in("C5 on beat 3½", "delete")
  tab.click("Hear it first")
  expect tab.texts(css(".net.picual .hammock")) == ["E4", "G4", "A4", "G4", "D4"]
  expect tab.texts(css(".net.arbequina .hammock")) == ["E5", "D5", "G5"]
}

test "Enter still accepts after a click on the proposal's words" {
  tab = open_tab("/")
  tab.press_in("C5 on beat 3½", "delete")
  tab.point_at(css(".message"), 10.0, 10.0)
  tab.pointer_down()
  tab.pointer_up()
  tab.press("enter")
  expect tab.count(css(".net")) == 10
}

test "a note isn't erased if the olive would land before the next" {
  tab = open_tab("/")
  tab.press_in("E4 on beat 1", "delete")
  expect message(tab) == "E4 can't be erased. No way was found that keeps every other note."
  expect tab.is_disabled("Accept")
}

test "a net that two branches play is only retuned or taken down by hand" {
  tab = open_grove(duet())
  tab.press_in(css(".kalamata button.note"), "up")
  expect message(tab) == "A4 can't be retuned to C5. Its net plays another bounce too."
  expect tab.is_disabled("Accept")
  tab.press("delete")
  tab.press("enter")
  expect message(tab) == "A4 can't be erased. Its net plays another bounce too."
  expect tab.is_disabled("Accept") and saved_grove(tab) == duet()
  tab.press_in(css(".net"), "delete")
  expect saved_grove(tab).nets.is_empty()
}
