// The notice that the scale ends is renewed by each press, and doesn't pile up.
import test_tabs { BrowserTab, css, open_tab, wait }
import ./pointing { middle_of, open_window }
import ./sound/speaker { Speaker }
import ./visits { Ear, notices }

with test_tabs, Speaker = Ear {}

test "four presses past the scale's end show one notice" {
  set_time_limit(120s)
  (across, down, is_finger) = each((667, 375, true), (1366, 800, false))
  hand = open_window(across, down, is_finger)
  tab = hand.tab
  tab.set_frame_rate(10)
  hand.tap(css(".kalamata .name"))
  point = middle_of(hand.tab, "Transpose down")
  for _ in 0..4 { hand.tap_at(point) }
  expect notices(tab) == ["The scale ends at C3, so Kalamata can't go any lower."]
  expect not tab.is_visible("Accept") and tab.stored(:local, "grove") is none
}

type Act = past_bottom | past_top | dismiss | short_pause | long_pause

fn press_past_end(tab: BrowserTab, lane: Str, key: Str, notice: Str) {
  tab.press_in(css(".{lane} button.note:nth-of-type(1)"), key)
  wait(1s)
  expect notices(tab).has(notice)
}

test "each press past the scale's end is answered, and no notice ever shows twice" (
  acts: [Act; 6],
) {
  set_time_limit(120s)
  tab = open_tab("/")
  bottom = "The scale ends at C3, so Kalamata can't go any lower."
  top = "The scale ends at C6, so Arbequina can't go any higher."
  tab.focus("G5 on beat 8")
  for _ in 0..2 { tab.press("shift+up") }
  for act in acts {
    match act {
      :past_bottom => press_past_end(tab, "kalamata", "shift+down", bottom)
      :past_top => press_past_end(tab, "arbequina", "shift+up", top)
      :dismiss => if not notices(tab).is_empty() { tab.click(css(".toast:first-child button")) }
      :short_pause => wait(500ms)
      :long_pause => wait(3.5s)
    }

    expect Set.of(notices(tab)).size == notices(tab).size
  }
}
