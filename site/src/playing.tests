import test_tabs { BrowserTab, css, wait }
import ./rules/grove { Grove }
import ./rules/samples { stairs }
import ./sound/speaker { Speaker }
import ./visits { Ear, open_grove, start_playing }

with test_tabs, Speaker = Ear {}

// A frame can be two steps old, in which an olive moves up to 6 pixels.
fn has_olive_near(tab: BrowserTab, x: F64, y: F64) -> Bool {
  transform = tab.attribute(css(".olive"), "transform") else ""
  numbers =
    transform.replace("(", " ").replace(")", " ").words().list().filter_map(word => word.to_float())
  numbers[0].is_near(x, 7.0) and numbers[1].is_near(y, 7.0)
}

test "one olive after another passes the same places" {
  tab = start_playing(frame_rate: 60)
  for _ in 0..2 {
    wait(500ms)
    expect has_olive_near(tab, 300.0, 160.5)
    wait(500ms)
    expect has_olive_near(tab, 374.8, 265.2)
    wait(3s)
  }
}

test "while a move is being heard, the olives take its new path" {
  tab = open_grove(Grove { ..stairs(), tempo: 120 })
  tab.press_in("A4 near beat 2½", "right")
  tab.press("right")
  tab.press("right")
  tab.click("Hear it first")
  wait(1s)
  expect has_olive_near(tab, 300.0, 343.8)
}

test "the playhead keeps time, and only the net that was just struck rings" {
  tab = start_playing(frame_rate: 60)
  wait(1s)
  tab.click("Pause")

  // That's 8 of the loop's 32 ticks, and the first tick is half a column from the edge.
  expect (tab.attribute(css(".playhead"), "style") else "").contains("translate: 26.56")
  expect tab.count(css("#net-0 .ripple")) == 1 and tab.count(css("#net-1 .ripple")) == 0
}

test "Pause holds the olives in the air, and Play goes on from there" {
  tab = start_playing(frame_rate: 60)
  wait(500ms)
  tab.click("Pause")
  wait(10s)
  expect has_olive_near(tab, 300.0, 160.5)
  tab.click("Play")
  wait(500ms)
  expect has_olive_near(tab, 374.8, 265.2)
}
