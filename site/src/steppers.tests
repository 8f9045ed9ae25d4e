// Presses on Transpose up, Transpose down, Higher and Lower add up, so those buttons have to stay
// under the finger.
import json
import test_tabs { css, open_tab, wait }
import ./pointing {
  Hand, expect_legible, middle_of, open_each_small_window, open_window, scroll_page,
}
import ./rules/samples { trio }
import ./sound/speaker { Speaker }
import ./visits { Ear, melody }

with test_tabs, Speaker = Ear {}

// Taps a lane's olive, and then one point again and again.
fn transpose(hand: Hand, lane: Str, way: Str, taps: Int) {
  hand.tab.set_frame_rate(10)
  hand.tap(css(".{lane.lower_ascii()} .name"))
  point = middle_of(hand.tab, "Transpose {way}")
  for steps in 1..=taps {
    hand.tap_at(point)
    expect hand.tab.stored(:local, "grove") is none
    expect_legible(hand, text: "Transpose {lane} {way} {steps.with_noun("step", "steps")}?")
  }
}

test "on a phone, two taps on Transpose up go up two steps" {
  set_time_limit(120s)
  (across, down) =
    each((667, 375), (740, 360), (812, 375), (832, 390), (360, 360), (844, 390), (390, 844))
  hand = open_window(across, down, true)
  transpose(hand, "Picual", "up", 2)
  hand.tap("Accept")
  expect melody(hand.tab) == "A4 1, C5 2½, E5 3½, D5 5, C5 6½, G4 7½"
  expect hand.tab.count(css(".net")) == 11
}

test "on a phone held sideways, five taps go up an octave" {
  set_time_limit(120s)
  hand = open_window(740, 360, true)
  transpose(hand, "Kalamata", "up", 5)
  hand.tap("Accept")
  expect melody(hand.tab, lane: "kalamata") == "C4 5, G4 7, C4 1, G4 3"
}

test "on a phone held sideways, two taps on Transpose down go down two steps" {
  set_time_limit(120s)
  hand = open_window(667, 375, true)
  transpose(hand, "Picual", "down", 2)
  hand.tap("Accept")
  expect melody(hand.tab) == "C4 1, D4 2½, G4 3½, E4 5, D4 6½, A3 7½"
}

test "at the very top of the window, two taps on Higher go up two steps" {
  set_time_limit(120s)
  hand = open_window(740, 360, true)
  hand.tab.set_frame_rate(10)
  hand.tap("G4 on beat 2½")
  scroll_page(hand.tab, hand.tab.bounding_box("Higher").y)
  expect hand.tab.bounding_box("Higher").y.abs() < 1.0
  point = middle_of(hand.tab, "Higher")
  for _ in 0..2 { hand.tap_at(point) }
  expect_legible(hand, text: "Retune G4 to C5?")
  expect hand.tab.stored(:local, "grove") is none
}

// Where a button has been scrolled to, as far as the page will go.
type Place = top | middle | bottom | half_under

fn scroll_to(hand: Hand, button: Str, place: Place) {
  hand.tab.hover(button)
  box = hand.tab.bounding_box(button)
  room = hand.window.height - box.height
  wanted = match place {
    :top => 0.0
    :middle => room / 2.0
    :bottom => room
    :half_under => room + box.height / 2.0 - 4.0
  }

  scroll_page(hand.tab, box.y - wanted)
}

// Presses one point once for each verdict, which has to show whole and clear of the button.
fn expect_steady(hand: Hand, button: Str, verdicts: [(Str, Str)]) {
  tab = hand.tab
  rows = css(".pair, .note-tools")
  (before, box, point) =
    (tab.bounding_boxes(rows), tab.bounding_box(button), middle_of(hand.tab, button))
  saved = tab.stored(:local, "grove")
  for (headline, detail) in verdicts {
    hand.tap_at(point)
    expect tab.bounding_boxes(rows) == before and tab.stored(:local, "grove") == saved
    for words in [headline, detail] {
      expect_legible(hand, text: words)
      expect not tab.bounding_boxes(css("strong, p", text: words)).any(it => it.overlaps(box))
    }
  }
}

test "wherever Higher and Lower are in any window, they stay there and the question shows" {
  set_time_limit(120s)
  hand = open_each_small_window()
  kept = "Every other note is kept."
  hand.tap("G4 on beat 2½")
  for place in Place.all {
    scroll_to(hand, "Higher", place)
    expect_steady(hand, "Higher", [("Retune G4 to A4?", kept), ("Retune G4 to C5?", kept)])
    expect_steady(hand, "Lower", [("Retune G4 to A4?", kept)])

    // This one leaves nothing to ask.
    hand.tap_at(middle_of(hand.tab, "Lower"))
  }
}

test "wherever the Transpose buttons are in any window, they stay there and the verdict shows" {
  set_time_limit(120s)
  hand = open_each_small_window()
  hand.tab.store(:local, "grove", json.encode(trio(left: 240, right: 360)))
  hand.tap(css(".kalamata .name"))
  kept = "Every note keeps its time."
  refusal =
    ("Kalamata can't be transposed down 2 steps.", "No way was found that keeps every other note.")
  for place in Place.all {
    scroll_to(hand, "Transpose down", place)
    expect_steady(hand, "Transpose down", [("Transpose Kalamata down 1 step?", kept), refusal])
    expect_steady(hand, "Transpose up", [("Transpose Kalamata down 1 step?", kept)])
    hand.tab.press("escape")
  }
}

test "Higher and Lower stay put for a note that's being written too" {
  set_time_limit(120s)
  hand = open_window(667, 375, true)
  hand.tab.set_frame_rate(4)
  hand.tab.focus("Write a note for Picual")
  for key in ["right", "right", "right", "right", "enter"] { hand.tab.press(key) }
  scroll_to(hand, "Higher", :top)
  expect_steady(hand, "Higher", [("Write E4 on beat 2?", "Every other note is kept.")])
  expect_steady(hand, "Lower", [("Write D4 on beat 2?", "Every other note is kept.")])
}

test "the notice of the scale's end doesn't hide the question that still stands" {
  set_time_limit(120s)
  (across, down) = each((360, 360), (360, 520), (844, 360))
  hand = open_window(across, down, true)
  transpose(hand, "Arbequina", "up", 2)
  scroll_to(hand, "Transpose up", :top)
  question = ("Transpose Arbequina up 2 steps?", "Every note keeps its time.")
  expect_steady(hand, "Transpose up", [question])
  expect hand.tab.is_visible("The scale ends at C6, so Arbequina can't go any higher.")
}

test "the words are by the buttons only while those show and the bar's own words don't" {
  set_time_limit(120s)
  hand = open_window(667, 375, true)
  tab = hand.tab
  transpose(hand, "Picual", "up", 1)
  echo = tab.bounding_box(css(".echo"))
  expect not tab.bounding_boxes(css(".proposal button")).any(button => button.overlaps(echo))

  // A tap on them doesn't reach Prune this branch, which is underneath.
  hand.tap(css(".echo"))
  expect tab.stored(:local, "grove") is none

  // The page goes up to the bar, on to the grove, and back to its foot.
  for (down, copies) in [(-100.0, 0), (-5000.0, 0), (5000.0, 1)] {
    scroll_page(tab, down)
    wait(500ms)
    expect tab.count(css(".echo")) == copies
  }

  tab.press("escape")
  expect tab.count(css(".echo")) == 0
}

test "on a phone, the buttons stay under the finger from one press to the next" {
  tab = open_tab("/")
  tab.resize(each(360, 390, 700), 1400)
  tab.tap(css(".arbequina .name"))

  // This measures the row, since a button shrinks for a moment when it's pressed.
  place = tab.bounding_box(css(".pair"))
  tab.tap("Transpose down")
  expect tab.is_enabled("Accept") and tab.bounding_box(css(".pair")) == place
}
