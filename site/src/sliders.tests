import test_tabs { BrowserTab, css }
import ./rules/grove { Branch, Grove }
import ./rules/samples { net_at, stairs }
import ./sound/speaker { Speaker }
import ./visits { Ear, open_grove, saved_grove }

with test_tabs, Speaker = Ear {}

test "a tempo is saved even if the touch that set it is interrupted" {
  tab = open_grove(stairs())
  tab.finger_down("Tempo", 20.0, 8.0)
  tab.finger_move("Tempo", 300.0, 8.0)
  tab.cancel_touch()
  expect tab.is_visible("160 bpm") and saved_grove(tab).tempo == 160
}

test "notes can still be moved after First drop is pulled away and back" {
  var late = stairs()
  late.branches[0].interval = :four_beats
  late.branches[0].drop_tick = 16
  tab = open_grove(late)
  tab.click(css(".lane .name"))
  tab.point_at("First drop", 4.0, 8.0)
  tab.pointer_down()
  tab.point_at("First drop", 100.0, 8.0)
  tab.point_at("First drop", 4.0, 8.0)
  tab.pointer_up()
  tab.press_in("A4 near beat 2½", "left")
  expect tab.is_visible("Accept")
}

type Ending = let_go | brought_back | interrupted | tabbed_away

fn pull_slider(tab: BrowserTab, slider: Str, ending: Ending) {
  if ending == :interrupted {
    tab.finger_down(slider, 4.0, 8.0)
    tab.finger_move(slider, 100.0, 8.0)
    return tab.cancel_touch()
  }

  tab.point_at(slider, 4.0, 8.0)
  tab.pointer_down()
  tab.point_at(slider, 100.0, 8.0)
  if ending == :brought_back { tab.point_at(slider, 4.0, 8.0) }
  if ending == :tabbed_away { tab.focus(css("#net-0")) }
  tab.pointer_up()
}

test "however a slider's pull ends, what it shows is saved, and notes can be moved" {
  set_time_limit(120s)
  (piece, slider) =
    each(("#net-2", "Tempo"), ("#net-2", "Pitch"), ("#net-2", "Tilt"), ("#branch-0", "First drop"))
  ending = Ending.all[each(0..Ending.all.size)]

  // Every slider starts at its left end.
  tab = open_grove(Grove {
    branches: [Branch { x: 300, y: 100, variety: :kalamata, drop_tick: 16 }],
    nets: stairs().nets + [net_at(150, 200, pitch: 0, tilt: -90)],
    tempo: 60,
  })

  tab.focus(css(piece))
  start = tab.value(slider)
  pull_slider(tab, slider, ending)
  tab.focus(css(piece))
  shown = tab.value(slider)
  expect (shown == start) == (ending == :brought_back)

  tab.press_in(css("button.note:first-of-type"), "left")
  expect tab.is_visible("Accept")
  tab.reload()
  tab.focus(css(piece))
  expect tab.value(slider) == shown
}

test "a whole pull is one step to undo, even if another slider had the focus" {
  tab = open_grove(stairs())
  tab.focus(css("#net-0"))
  tab.focus("Tilt")
  pull_slider(tab, "Tempo", each(Ending.let_go, Ending.interrupted))
  tab.click("Undo")
  expect saved_grove(tab) == stairs() and tab.is_disabled("Undo")
}
