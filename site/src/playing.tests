import test_tabs { BrowserTab, css, wait }
import ./rules/grove { Grove }
import ./sound/speaker { Speaker }
import ./visits { Ear, open_grove, stairs }

with test_tabs, Speaker = Ear {}

// At this tempo there are 128 steps in a second, and the loop takes 4 seconds.
fn start_playing() -> BrowserTab {
  tab = open_grove(Grove { ..stairs(), tempo: 120 })
  tab.click("Play")
  tab
}

// A frame can be two steps old, in which an olive moves up to 6 pixels.
fn has_olive_near(tab: BrowserTab, x: F64, y: F64) -> Bool {
  transform = tab.attribute(css(".olive"), "transform") else ""
  numbers =
    transform.replace("(", " ").replace(")", " ").words().list().filter_map(word => word.to_float())
  numbers[0].is_near(x, 7.0) and numbers[1].is_near(y, 7.0)
}

test "one olive after another passes the same places" {
  tab = start_playing()
  for _ in 0..2 {
    wait(500ms)
    expect has_olive_near(tab, 300.0, 160.5)
    wait(500ms)
    expect has_olive_near(tab, 374.8, 265.2)
    wait(3s)
  }
}

test "Pause holds the olives in the air, and Play goes on from there" {
  tab = start_playing()
  wait(500ms)
  tab.click("Pause")
  wait(10s)
  expect has_olive_near(tab, 300.0, 160.5)
  tab.click("Play")
  wait(500ms)
  expect has_olive_near(tab, 374.8, 265.2)
}
