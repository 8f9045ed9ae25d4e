import test_tabs { css }
import ./sound/speaker { Speaker }
import ./visits { Ear, open_grove, saved_grove, stairs }

with test_tabs, Speaker = Ear {}

test "a tempo is saved even if the touch that set it is interrupted" {
  tab = open_grove(stairs())
  tab.finger_down("Tempo", 20.0, 8.0)
  tab.finger_move("Tempo", 300.0, 8.0)
  tab.cancel_touch()
  expect tab.is_visible("160 bpm") and saved_grove(tab).tempo == 160
}

test "notes can still be moved after First drop is pulled away and back" {
  var late = stairs()
  late.branches[0].interval = :four_beats
  late.branches[0].drop_tick = 16
  tab = open_grove(late)
  tab.click(css(".lane .name"))
  tab.point_at("First drop", 4.0, 8.0)
  tab.pointer_down()
  tab.point_at("First drop", 100.0, 8.0)
  tab.point_at("First drop", 4.0, 8.0)
  tab.pointer_up()
  tab.press_in("A4 near beat 2½", "left")
  expect tab.is_visible("Accept")
}
