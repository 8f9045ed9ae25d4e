// A proposal can be read and answered in any window of at least 360 by 360.
import json
import test_tabs { BrowserTab, css, wait }
import ./pointing {
  Hand, expect_legible, is_within, middle_of, open_each_small_window, open_window,
}
import ./rules/grove { Grove }
import ./rules/samples { grove_with, net_at, stairs, trio }
import ./rules/tunes { presets }
import ./sound/speaker { Speaker }
import ./visits { Ear }

with test_tabs, Speaker = Ear {}

// The buttons are all inside the bar, and the words were read there too unless they may float.
fn expect_all_in_bar(hand: Hand, buttons: Int, may_float: Bool = false) {
  tab = hand.tab
  expect may_float or tab.count(css(".echo")) == 0
  boxes = tab.bounding_boxes(css(".proposal button"))
  expect boxes.size == buttons and not tab.overflows_horizontally(css("html"))
  expect boxes.all(box => is_within(box, tab.bounding_box(css(".proposal"))))
}

test "in a small window, a move's question and the notes that it loses can be read whole" {
  set_time_limit(120s)
  hand = open_each_small_window()
  tab = hand.tab
  hand.tap("Keep later notes")
  tab.hover("G4 on beat 2½")
  two_ticks = tab.bounding_box(css(".picual .track")).width / 16.0
  hand.drag(middle_of(tab, "G4 on beat 2½"), -two_ticks)
  expect tab.texts(css(".badge")) == ["C5: lost", "A4: lost", "G4: lost", "D4: lost"]
  expect_legible(hand, text: "Move G4 to beat 2?")
  expect_legible(hand, parts: ".badge")
  expect_all_in_bar(hand, 3)
}

test "in a small window, a retuning and a transposition can be read and answered" {
  set_time_limit(120s)
  hand = open_each_small_window()

  // In the lowest windows, a stepper and the bar's words don't both fit.
  is_lowest = hand.window.height < 390.0
  hand.tap("G4 on beat 2½")

  // Higher may be scrolled to where the note was, and two quick taps there would be a double tap.
  wait(1s)
  hand.tap("Higher")
  expect_legible(hand, text: "Retune G4 to A4?")
  expect_all_in_bar(hand, 6, may_float: is_lowest)

  hand.tap(css(".kalamata .name"))
  hand.tap("Transpose up")
  expect_legible(hand, text: "Transpose Kalamata up 1 step?")
  expect_all_in_bar(hand, 3, may_float: is_lowest)
}

// All but the list of later bounces shows whole. A loss may be far down that list, so it also
// needs words of its own.
fn expect_readable(hand: Hand, buttons: Int) {
  expect_legible(hand, parts: "strong, p:not(:has(+ .badge))")
  if hand.tab.count(css(".badge.danger")) > 0 { expect_legible(hand, text: "Notes would be lost.") }
  expect_all_in_bar(hand, buttons)
  hand.tab.press("escape")
}

fn press_on_note(tab: BrowserTab, grove: Grove, note: Int, keys: [Str]) {
  tab.store(:local, "grove", json.encode(grove))
  tab.focus(css(".kalamata button.note:nth-of-type({note})"))
  for key in keys { tab.press(key) }
}

test "the longest proposals and refusals show whole, in windows of every width" {
  set_time_limit(120s)

  // These lie on both sides of each width at which the layout changes.
  (across, down) = each(
    (360, 360),
    (600, 360),
    (610, 700),
    (688, 400),
    (690, 360),
    (832, 360),
    (833, 360),
    (920, 700),
    (1005, 500),
    (900, 1000),
    (1030, 768),
    (1215, 600),
    (1340, 360),
    (1366, 800),
  )
  hand = open_window(across, down, each(true, false))
  tab = hand.tab

  // This move shifts five bounces, and loses the sixth.
  long = grove_with([net_at(300, 140, pitch: 15, tilt: 10), net_at(400, 200, pitch: 0, tilt: -3)])
  press_on_note(tab, long, 2, ["right"])
  expect tab.texts(css(".badge"))[5..] == ["C3: lost"]
  expect tab.is_visible("The page can't keep the later notes.")
  expect_readable(hand, 3)

  press_on_note(tab, stairs(), 2, ["delete"])
  expect tab.is_visible("Erase C4 near beat 3½?")
  expect_readable(hand, 6)

  press_on_note(tab, trio(), 1, ["shift+down", "shift+down"])
  expect tab.is_visible("Kalamata can't be transposed down 2 steps.")
  expect_readable(hand, 2)

  press_on_note(tab, presets[0].1, 1, ["delete"])
  expect tab.is_visible("No way was found that keeps every other note.")
  expect_readable(hand, 5)
}
