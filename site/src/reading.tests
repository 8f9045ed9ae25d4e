// A proposal can be read and answered in any window of at least 360 by 360.
import json
import test_tabs { BrowserTab, css }
import ./pointing { Hand, is_within, middle_of, open_window }
import ./rules/grove { Grove }
import ./rules/samples { grove_with, net_at, stairs, trio }
import ./rules/tunes { presets }
import ./sound/speaker { Speaker }
import ./visits { Ear }

with test_tabs, Speaker = Ear {}

// These words are in the window, and none is cut off by the bar.
fn expect_whole(hand: Hand, words: Str) {
  tab = hand.tab
  for box in tab.bounding_boxes(words) {
    expect is_within(box, tab.bounding_box(css(".message"))) and is_within(box, hand.window)
  }

  expect is_within(tab.bounding_box(css(".message")), tab.bounding_box(css(".proposal")))
  expect not tab.overflows_horizontally(css(".message"))
}

fn expect_buttons_in_reach(hand: Hand, count: Int) {
  tab = hand.tab
  boxes = tab.bounding_boxes(css(".proposal button"))
  expect boxes.size == count and not tab.overflows_horizontally(css("html"))
  expect boxes.all(box => is_within(box, tab.bounding_box(css(".proposal"))))
}

fn open_small_window() -> Hand {
  (across, down, is_finger) =
    each((844, 390, true), (932, 430, true), (360, 640, true), (900, 700, false))
  open_window(across, down, is_finger)
}

test "in a small window, a move's question and the notes that it loses can be read whole" {
  set_time_limit(120s)
  hand = open_small_window()
  tab = hand.tab
  hand.tap("Keep later notes")
  tab.hover("G4 on beat 2½")
  two_ticks = tab.bounding_box(css(".picual .track")).width / 16.0
  hand.drag(middle_of(tab, "G4 on beat 2½"), -two_ticks)
  expect tab.texts(css(".badge")) == ["C5: lost", "A4: lost", "G4: lost", "D4: lost"]
  expect_whole(hand, css("strong", text: "Move G4 to beat 2?"))
  expect_whole(hand, css(".badge"))
  expect_buttons_in_reach(hand, 3)
}

test "in a small window, a retuning and a transposition can be read and answered" {
  set_time_limit(120s)
  hand = open_small_window()
  hand.tap("G4 on beat 2½")
  hand.tap("Higher")
  expect_whole(hand, css("strong", text: "Retune G4 to A4?"))
  expect_buttons_in_reach(hand, 6)

  hand.tap(css(".kalamata .name"))
  hand.tap("Transpose up")
  expect_whole(hand, css("strong", text: "Transpose Kalamata up 1 step?"))
  expect_buttons_in_reach(hand, 3)
}

// All but the list of later bounces shows whole. A loss may be far down that list, so it also
// needs words of its own.
fn expect_readable(hand: Hand, buttons: Int) {
  expect_whole(hand, css(".message > strong, .message > p:not(:has(+ .badge))"))
  if hand.tab.count(css(".badge.danger")) > 0 { expect_whole(hand, css("strong", showing: "lost")) }
  expect_buttons_in_reach(hand, buttons)
  hand.tab.press("escape")
}

fn press_on_note(tab: BrowserTab, grove: Grove, note: Int, keys: [Str]) {
  tab.store(:local, "grove", json.encode(grove))
  tab.focus(css(".kalamata button.note:nth-of-type({note})"))
  for key in keys { tab.press(key) }
}

test "the longest proposals and refusals show whole, in windows of every width" {
  set_time_limit(120s)

  // These lie on both sides of each width at which the layout changes.
  (across, down) = each(
    (360, 360),
    (600, 360),
    (610, 700),
    (688, 400),
    (690, 360),
    (832, 360),
    (833, 360),
    (920, 700),
    (1005, 500),
    (900, 1000),
    (1030, 768),
    (1215, 600),
    (1340, 360),
    (1366, 800),
  )
  hand = open_window(across, down, each(true, false))
  tab = hand.tab

  // This move shifts five bounces, and loses the sixth.
  long = grove_with([net_at(300, 140, pitch: 15, tilt: 10), net_at(400, 200, pitch: 0, tilt: -3)])
  press_on_note(tab, long, 2, ["right"])
  expect tab.texts(css(".badge"))[5..] == ["C3: lost"]
  expect tab.is_visible("The page can't keep the later notes.")
  expect_readable(hand, 3)

  press_on_note(tab, stairs(), 2, ["delete"])
  expect tab.is_visible("Erase C4 near beat 3½?")
  expect_readable(hand, 6)

  press_on_note(tab, trio(), 1, ["shift+down", "shift+down"])
  expect tab.is_visible("Kalamata can't be transposed down 2 steps.")
  expect_readable(hand, 2)

  press_on_note(tab, presets[0].1, 1, ["delete"])
  expect tab.is_visible("No way was found that keeps every other note.")
  expect_readable(hand, 5)
}
