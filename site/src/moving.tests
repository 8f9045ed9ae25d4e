// Moving a note, as a plain move or with "Keep later notes".
import test_tabs { css, open_tab }
import ./pointing { drag_note, pull_note, track, x_of }
import ./rules/grove { Grove }
import ./rules/samples { grove_with, net_at, ramp, stairs, steep, trampoline, with_branch_at }
import ./rules/tunes { presets }
import ./sound/speaker { Speaker }
import ./visits {
  Ear, expect_same_backing, melody, message, note_names, open_grove, open_laptop, saved_grove,
}

with test_tabs, Speaker = Ear {}

const untouched: List<Text> = ["A4 near beat 2½", "C4 near beat 3½"]

test "a dragged note moves its net only once the move is accepted" {
  tab = open_grove(stairs())
  tab.click("Keep later notes")
  drag_note(tab, "C4 near beat 3½", 12)
  expect message(tab) == "Move C4 to beat 4? There are no later bounces."
  expect saved_grove(tab) == stairs()

  // 91 steps after it leaves the first net, the olive has gone 91 × 277 across, and 91 × 158 down.
  expect tab.attribute(css(".new-bounce"), "cx") == "552.07"
  expect tab.attribute(css(".new-bounce"), "cy") == "392.28"
  previewed = tab.attribute(css(".preview .hammock"), "transform")

  tab.click("Accept")
  expect note_names(tab) == ["A4 near beat 2½", "C4 on beat 4"]
  expect tab.attribute(css(".hammock", text: "C4"), "transform") == previewed
  expect saved_grove(tab).nets[0] == stairs().nets[0]
  tab.click("Undo")
  expect note_names(tab) == untouched
}

test "the preview shows what happens to later bounces" {
  tab = open_grove(stairs())
  tab.click("Keep later notes")

  // From tick 6, the olive leaves at 236.8 pixels down, and takes 63 more steps to fall to 310.
  drag_note(tab, "A4 near beat 2½", 6)
  expect message(tab) == "Move A4 to beat 2½? Later bounces: C4: 0.1 ticks later"
  expect tab.texts(css(".coming")) == ["C4"]
  drag_note(tab, "A4 on beat 2½", 8)
  expect message(tab) == "Move A4 to beat 3? Notes would be lost. Later bounces: C4: lost"
  expect tab.count(css(".coming")) == 0
  tab.click("Cancel")
  expect note_names(tab) == untouched and tab.is_disabled("Undo")
}

test "the preview lists a bounce that the move would add" {
  // From tick 6 the olive comes down on the second net, and from tick 8 it's already below it.
  tab = open_grove(grove_with([net_at(300, 345, tilt: 45), stairs().nets[1]]))
  tab.click("Keep later notes")
  tab.press_in("A4 on beat 3", "left")
  tab.press("left")
  expect message(tab) == "Move A4 to beat 2½? Later bounces: C4: new"
}

test "a drag asks for the tick that's nearest to the note" {
  tab = open_grove(grove_with([net_at(300, 345, tilt: 45)]))
  pull_note(tab, "A4 on beat 3", 4)
  column = x_of(tab, 1) - x_of(tab, 0)
  for (beyond, name) in [(-0.6, "1¾"), (-0.4, "2"), (0.4, "2"), (0.6, "2¼")] {
    tab.point_at(track(), x_of(tab, 4) + beyond * column, 20.0)
    expect note_names(tab) == ["A4 on beat {name}"]
  }
}

test "a note that's brought back to its own tick leaves nothing to accept" {
  tab = open_grove(grove_with([net_at(300, 345, tilt: 45)]))
  tab.press_in("A4 on beat 3", "left")
  expect tab.is_visible("Accept")
  tab.press("right")
  expect not tab.is_visible("Accept")
}

test "a move that would block an earlier arc is refused, and the clash is marked" {
  tab = open_grove(steep())
  drag_note(tab, css(".note", text: "C3"), 12)
  expect message(tab) == "C3 can't move to beat 4. The net would block an earlier arc."
  expect (tab.attribute(css(".clash"), "transform") else "").starts_with("translate(300 ")
  expect tab.is_disabled("Accept")
  tab.press("enter")
  expect saved_grove(tab) == steep()
}

// Moves the last note of the first lane with an arrow key, and reads why it can't go there.
fn reason_given(grove: Grove, key: Str, presses: Int) -> Text {
  tab = open_grove(grove)
  tab.focus(css(".kalamata button.note:last-of-type"))
  for _ in 0..presses { tab.press(key) }
  expect tab.is_disabled("Accept")
  reason = tab.texts(css(".message p")).join(" ")
  tab.close()
  reason
}

test "each kind of refusal is explained in its own words" {
  expect reason_given(ramp(), "left", 7) == "The olive hasn't dropped yet."
  expect reason_given(ramp(), "right", 4) == "There's no room for the net there."
  expect reason_given(ramp(), "right", 5) == "The olive is gone by then."
  expect reason_given(stairs(), "left", 4) == "That isn't after the olive's previous bounce."

  stacked = grove_with([net_at(300, 250, tilt: 45), net_at(300, 330)])
  expect reason_given(stacked, "right", 3) == "The olive would hit another net first."

  shelf = grove_with([net_at(300, 250, tilt: 40), net_at(480, 310, tilt: 12)])
  expect reason_given(shelf, "left", 3) == "The olive would only graze the net."

  expect reason_given(steep(), "left", 6)
    == "The net would cross this arc sooner, before that tick."

  expect reason_given(trampoline(), "left", 1)
    == "This net also plays an earlier bounce, which has to stay."

  narrow = grove_with([net_at(300, 250, tilt: 45), net_at(430, 290, pitch: 15)])
  expect reason_given(with_branch_at(narrow, 430), "right", 1)
    == "Another branch plays this net too."
  expect reason_given(with_branch_at(narrow, 510), "right", 2)
    == "The net would block another branch's arc."
}

test "a click on a note only shades the ticks that it can reach" {
  tab = open_grove(stairs())
  tab.click("A4 near beat 2½")
  expect tab.count(css(".opening")) == 9 and not tab.is_visible("Accept")
  tab.point_at(track(), x_of(tab, 3), 20.0)
  expect note_names(tab) == untouched
}

test "a note can be dragged to an opening at the other end of the loop" {
  var late = stairs()
  late.branches[0].drop_tick = 26
  tab = open_grove(late)
  drag_note(tab, "A4 near beat 1", 30)
  tab.click("Accept")
  expect note_names(tab)[0] == "A4 on beat 8½"
}

test "the keys move a note, and every olive from the branch follows" {
  var twice = stairs()
  twice.branches[0].interval = :four_beats
  tab = open_grove(twice)
  tab.press_in("C4 near beat 7½", "left")
  tab.press("left")
  tab.press("enter")
  expect note_names(tab) == ["A4 near beat 2½", "C4 on beat 3", "A4 near beat 6½", "C4 on beat 7"]
}

test "Escape ends a drag, even though the pointer goes on" {
  tab = open_grove(stairs())
  pull_note(tab, "C4 near beat 3½", 12)
  tab.press("escape")
  tab.point_at(track(), x_of(tab, 11), 20.0)
  tab.pointer_up()
  expect note_names(tab) == untouched and not tab.is_visible("Accept")
}

test "an interrupted touch leaves no proposal" {
  tab = open_grove(stairs())
  tab.finger_down("C4 near beat 3½", 10.0, 10.0)
  tab.finger_move(track(), x_of(tab, 12), 27.0)
  expect tab.is_visible("Accept")
  tab.cancel_touch()
  expect note_names(tab) == untouched and not tab.is_visible("Accept")
}

test "another edit withdraws a proposal, and Undo doesn't bring it back" {
  tab = open_grove(stairs())
  tab.press_in("C4 near beat 3½", "right")
  expect tab.is_visible("Accept")
  tab.click("Dusk")
  tab.click("Undo")
  expect note_names(tab) == untouched and not tab.is_visible("Accept")
}

test "a proposal is withdrawn as soon as a slider starts to move" {
  tab = open_grove(stairs())
  tab.press_in("C4 near beat 3½", "right")
  expect tab.is_visible("Accept")
  tab.point_at("Tilt", 20.0, 8.0)
  tab.pointer_down()
  expect tab.value("Tilt") != "0"
  expect saved_grove(tab) == stairs() and not tab.is_visible("Accept")
}

test "a drag whose note has gone doesn't take hold of the next one" {
  tab = open_grove(stairs())
  pull_note(tab, "C4 near beat 3½", 12)
  tab.press("delete")
  tab.press("enter")
  tab.point_at(css("h1"), 10.0, 10.0)
  tab.pointer_up()
  tab.press_in("A4 near beat 2½", "left")
  tab.point_at(track(), x_of(tab, 3), 20.0)
  expect note_names(tab) == ["A4 on beat 2½"]
}

test "a move keeps the later notes, and one Undo puts every net back" {
  tab = open_tab("/")
  expect tab.is_checked("Keep later notes")
  drag_note(tab, "G4 on beat 2½", 7)
  expect message(tab) == "Move G4 to beat 2¾? Every other note is kept."
  expect tab.count(css("button.leaving")) == 0 and tab.count(css(".coming")) == 0
  previewed = tab.count(css(".preview .hammock"))

  tab.click("Accept")
  expect melody(tab) == "E4 1, G4 2¾, C5 3½, A4 5, G4 6½, D4 7½"
  expect_same_backing(tab)
  expect saved_grove(tab).nets[0] == presets[0].1.nets[0]
  expect saved_grove(tab).nets.count(net => not presets[0].1.nets.has(net)) == previewed
  tab.click("Undo")
  expect saved_grove(tab) == presets[0].1
}

test "with the switch off, a move slides one net" {
  tab = open_tab("/")
  tab.press_in("G4 on beat 2½", "right")
  tab.press_in("Keep later notes", each("space", "enter"))
  expect not tab.is_checked("Keep later notes") and tab.is_visible("Play")
  tab.click("Accept")
  expect tab.texts(css(".picual .note")).join(" ") == "E4 G4 C5 D4 G4 D4 A4 D4 G4"
  expect saved_grove(tab).nets.count(net => not presets[0].1.nets.has(net)) == 1
}

test "if the later notes can't be kept, the page says so and offers the plain move" {
  tab = open_grove(presets[0].1)
  drag_note(tab, "G4 on beat 2½", 11)
  expect message(tab).starts_with("Move G4 to beat 3¾? The page can't keep the later notes.")
  expect tab.texts(css(".badge.danger"))[..2] == ["C5: lost", "A4: lost"]
  expect tab.is_enabled("Accept")
  tab.click("Cancel")
  expect saved_grove(tab) == presets[0].1 and tab.is_disabled("Undo")
}

test "the switch doesn't change which ticks are shaded" {
  tab = open_tab("/")
  tab.click("G4 on beat 2½")
  shaded = tab.bounding_boxes(css(".opening"))
  tab.click("Keep later notes")
  expect shaded.size > 0 and tab.bounding_boxes(css(".opening")) == shaded
}

test "a proposal doesn't depend on the way that the note came to its tick" {
  tab = open_tab("/")
  tab.press_in("G4 on beat 2½", "right")
  tab.press("enter")
  direct = saved_grove(tab)
  tab.click("Undo")
  tab.focus("G4 on beat 2½")
  for key in ["left", "right", "right", "right", "left", "enter"] { tab.press(key) }
  expect saved_grove(tab) == direct
}

test "a proposal outlasts a pull of the tempo, which Accept keeps and Undo takes back separately" {
  tab = open_tab("/")
  tab.press_in("G4 on beat 2½", "right")
  tab.point_at("Tempo", 4.0, 8.0)
  tab.pointer_down()
  expect tab.is_visible("60 bpm") and tab.is_enabled("Accept")
  tab.pointer_up()
  tab.click("Undo")
  tab.click("Redo")
  tab.click("Accept")
  expect saved_grove(tab).tempo == 60 and tab.is_visible("G4 on beat 2¾")
  tab.click("Undo")
  expect saved_grove(tab).tempo == 60 and saved_grove(tab).nets == presets[0].1.nets
}

test "the switch is on again after a reload" {
  tab = open_laptop()
  tab.click("Keep later notes")
  expect not tab.is_checked("Keep later notes")
  tab.reload()
  expect tab.is_checked("Keep later notes")
  tab.click("G4 on beat 2½")
  for _ in 0..2 { tab.press("left") }
  expect message(tab) == "Move G4 to beat 2? Every other note is kept."
}
