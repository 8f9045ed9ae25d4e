import json
import test_tabs { css }
import ./pointing { drag_in_grove, pull_in_grove }
import ./rules/samples { grove_with, net_at, stairs }
import ./sound/speaker { Speaker }
import ./visits { Ear, net_names, note_names, open_grove, saved_grove }

with test_tabs, Speaker = Ear {}

test "a drag through the air stretches a net there, in a window of any shape" {
  set_time_limit(120s)
  tab = open_grove(grove_with([]))
  (across, down) = each((1280, 800), (1900, 700), (900, 1100))
  tab.resize(across, down)
  expect tab.has_text(css(".message"), "No olive hits a net yet")
  drag_in_grove(tab, (250, 250), (352, 250))
  expect saved_grove(tab).nets == [net_at(300, 250)]
  expect note_names(tab)[0] == "A4 near beat 2½"
}

test "pulling a knot inward raises the pitch, and the other knot stays" {
  tab = open_grove(stairs())
  (from, to, middle) = each((530, 470, 430), (390, 450, 490))
  drag_in_grove(tab, (from, 310), (to, 310))
  expect net_names(tab) == "A4 D5"
  expect saved_grove(tab).nets[1] == net_at(middle, 310, pitch: 11)
}

test "nets and branches are moved by dragging, and each drag is one step to undo" {
  tab = open_grove(stairs())
  pull_in_grove(tab, (460, 314), (600, 300))
  tab.point_at(css("#grove"), 700.0, 204.0)
  tab.pointer_up()
  drag_in_grove(tab, (300, 100), (700, 10))
  expect saved_grove(tab).nets[1] == net_at(700, 200, pitch: 5)
  expect tab.attribute(css(".bough"), "transform") == "translate(700 50)"
  expect tab.texts(css(".net.silent")) == ["A4"]
  tab.click("Undo")
  tab.click("Undo")
  expect saved_grove(tab) == stairs()
}

test "a click with a shaky hand edits nothing" {
  tab = open_grove(stairs())
  drag_in_grove(tab, (800, 200), (806, 200))
  drag_in_grove(tab, (460, 310), (462, 310))
  expect tab.is_disabled("Undo") and tab.texts(css(".net.selected")) == ["C4"]
}

test "Escape puts back a net that's being dragged" {
  tab = open_grove(stairs())
  pull_in_grove(tab, (530, 310), (470, 310))
  expect net_names(tab) == "A4 D5"
  tab.press("escape")
  tab.point_at(css("#grove"), 450.0, 310.0)
  tab.pointer_up()
  expect net_names(tab) == "A4 C4" and tab.is_disabled("Undo")
}

test "a drag ends if another tab takes its net away" {
  tab = open_grove(stairs())
  pull_in_grove(tab, (460, 310), (600, 300))
  tab.store(:local, "grove", json.encode(grove_with([])))
  tab.point_at(css("#grove"), 650.0, 300.0)
  tab.pointer_up()
  expect saved_grove(tab) == grove_with([])
}

test "the page says why a net can't be stretched" {
  tab = open_grove(stairs())
  drag_in_grove(tab, (100, 550), (200, 550))
  expect tab.is_visible("There's no room. A net has to hang inside the grove, above the terraces.")
  tab.store(:local, "grove", json.encode(grove_with(List.filled(32, net_at(900, 100)))))
  drag_in_grove(tab, (100, 250), (200, 250))
  expect tab.is_visible("A grove holds 32 nets. Take one down first.")
}

test "a pinch stretches no net" {
  tab = open_grove(stairs())
  tab.finger_down(css("#grove"), 700.0, 200.0)
  tab.finger_down(css("#grove"), 800.0, 200.0, finger: 2)
  tab.finger_move(css("#grove"), 900.0, 200.0, finger: 2)
  tab.finger_up(finger: 2)
  tab.finger_up()
  expect saved_grove(tab) == stairs()
}
