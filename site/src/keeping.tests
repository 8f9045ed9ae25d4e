// Moves with "Keep later notes".
import test_tabs { css, open_tab }
import ./pointing { drag_note }
import ./rules/tunes { presets }
import ./sound/speaker { Speaker }
import ./visits { Ear, expect_same_backing, melody, message, open_grove, open_laptop, saved_grove }

with test_tabs, Speaker = Ear {}

test "a move keeps the later notes, and one Undo puts every net back" {
  tab = open_tab("/")
  expect tab.is_checked("Keep later notes")
  drag_note(tab, "G4 on beat 2½", 7)
  expect message(tab) == "Move G4 to beat 2¾? Every other note is kept."
  expect tab.count(css("button.leaving")) == 0 and tab.count(css(".coming")) == 0
  previewed = tab.count(css(".preview .hammock"))

  tab.click("Accept")
  expect melody(tab) == "E4 1, G4 2¾, C5 3½, A4 5, G4 6½, D4 7½"
  expect_same_backing(tab)
  expect saved_grove(tab).nets[0] == presets[0].1.nets[0]
  expect saved_grove(tab).nets.count(net => not presets[0].1.nets.has(net)) == previewed
  tab.click("Undo")
  expect saved_grove(tab) == presets[0].1
}

test "with the switch off, a move slides one net" {
  tab = open_tab("/")
  tab.press_in("G4 on beat 2½", "right")
  tab.press_in("Keep later notes", each("space", "enter"))
  expect not tab.is_checked("Keep later notes") and tab.is_visible("Play")
  tab.click("Accept")
  expect tab.texts(css(".picual .note")).join(" ") == "E4 G4 C5 D4 G4 D4 A4 D4 G4"
  expect saved_grove(tab).nets.count(net => not presets[0].1.nets.has(net)) == 1
}

test "if the later notes can't be kept, the page says so and offers the plain move" {
  tab = open_grove(presets[0].1)
  drag_note(tab, "G4 on beat 2½", 11)
  expect message(tab).starts_with("Move G4 to beat 3¾? The page can't keep the later notes.")
  expect tab.texts(css(".badge.danger"))[..2] == ["C5: lost", "A4: lost"]
  expect tab.is_enabled("Accept")
  tab.click("Cancel")
  expect saved_grove(tab) == presets[0].1 and tab.is_disabled("Undo")
}

test "the switch doesn't change which ticks are shaded" {
  tab = open_tab("/")
  tab.click("G4 on beat 2½")
  shaded = tab.bounding_boxes(css(".opening"))
  tab.click("Keep later notes")
  expect shaded.size > 0 and tab.bounding_boxes(css(".opening")) == shaded
}

test "a proposal doesn't depend on the way that the note came to its tick" {
  tab = open_tab("/")
  tab.press_in("G4 on beat 2½", "right")
  tab.press("enter")
  direct = saved_grove(tab)
  tab.click("Undo")
  tab.focus("G4 on beat 2½")
  for key in ["left", "right", "right", "right", "left", "enter"] { tab.press(key) }
  expect saved_grove(tab) == direct
}

test "a proposal outlasts a pull of the tempo, which Accept keeps and Undo takes back separately" {
  tab = open_tab("/")
  tab.press_in("G4 on beat 2½", "right")
  tab.point_at("Tempo", 4.0, 8.0)
  tab.pointer_down()
  expect tab.is_visible("60 bpm") and tab.is_enabled("Accept")
  tab.pointer_up()
  tab.click("Undo")
  tab.click("Redo")
  tab.click("Accept")
  expect saved_grove(tab).tempo == 60 and tab.is_visible("G4 on beat 2¾")
  tab.click("Undo")
  expect saved_grove(tab).tempo == 60 and saved_grove(tab).nets == presets[0].1.nets
}

test "the switch is on again after a reload" {
  tab = open_laptop()
  tab.click("Keep later notes")
  expect not tab.is_checked("Keep later notes")
  tab.reload()
  expect tab.is_checked("Keep later notes")
  tab.click("G4 on beat 2½")
  for _ in 0..2 { tab.press("left") }
  expect message(tab) == "Move G4 to beat 2? Every other note is kept."
}
