import test_tabs { css }
import ./pointing { drag_in_grove, pull_in_grove }
import ./rules/samples { stairs }
import ./sound/speaker { Speaker }
import ./visits { Ear, net_names, note_names, open_grove, saved_grove }

with test_tabs, Speaker = Ear {}

test "Space plays and pauses once, even while the Play button has the focus" {
  tab = open_grove(stairs())
  tab.press("space")
  tab.press_in("Pause", "space")
  expect tab.is_visible("Play")
}

test "Undo in the middle of a drag ends the drag" {
  tab = open_grove(stairs())
  drag_in_grove(tab, (700, 200), (800, 200))
  pull_in_grove(tab, (750, 200), (750, 300))
  tab.press("ctrl+z")
  tab.point_at(css("#grove"), 750.0, 350.0)
  tab.pointer_up()
  expect saved_grove(tab) == stairs()
}

test "the arrows move a net that was clicked" {
  tab = open_grove(stairs())
  drag_in_grove(tab, (460, 310), (460, 310))
  tab.press("right")
  expect saved_grove(tab).nets[1].middle.x == 468_00
}

test "the second net can be retuned with the keys alone" {
  tab = open_grove(stairs())
  tab.press_in(css("#net-1"), "enter")
  tab.press("tab")
  tab.press("tab")
  tab.press("right")
  expect net_names(tab) == "A4 D4"
}

test "Enter on Cancel cancels" {
  tab = open_grove(stairs())
  tab.press_in("C4 near beat 3½", "right")
  tab.press_in("Cancel", "enter")
  expect note_names(tab) == ["A4 near beat 2½", "C4 near beat 3½"]
}

test "the help lists the keys" {
  tab = open_grove(stairs())
  tab.click("Help")
  expect tab.is_visible("Play or pause")
  tab.press("escape")
  expect not tab.is_visible("Play or pause")
}

test "the help explains each edit on the timeline" {
  tab = open_grove(stairs())
  tab.click("Help")
  expect tab.texts(css("dialog li strong")) == ["Move", "Write", "Retune", "Erase", "Transpose"]
  expect tab.is_focused(css("dialog h2"))
}
