// How the page tests point, where `tab.click` and `tab.tap` aren't enough.
//
// Use the plain functions, which come first. Like `tab.click`, they find their target afresh,
// wherever the page has moved it. Use a Hand only to test that the page holds still or fits its
// window. It aims at places in the window, so it misses if the page moves underneath.
import test_tabs { BoundingBox, BrowserTab, css, open_blank_tab, wait }

// Presses at one place in the grove, and drags to another without letting go.
pub fn pull_in_grove(tab: BrowserTab, from: (Int, Int), to: (Int, Int)) {
  tab.point_at(css("#grove"), F64(from.0), F64(from.1))
  tab.pointer_down()
  tab.point_at(css("#grove"), F64(to.0), F64(to.1))
}

pub fn drag_in_grove(tab: BrowserTab, from: (Int, Int), to: (Int, Int)) {
  pull_in_grove(tab, from, to)
  tab.pointer_up()
}

pub fn track(lane: Str = "kalamata") -> Text { css(".{lane} .track") }

// How far a tick is from the left end of its lane.
pub fn x_of(tab: BrowserTab, tick: Int) -> F64 {
  tab.bounding_box(track()).width * (F64(tick) + 0.5) / 32.0
}

// Presses on a note, and drags it to a tick without letting go.
pub fn pull_note(tab: BrowserTab, note: Str, tick: Int) {
  tab.hover(note)
  tab.pointer_down()
  tab.point_at(track(), x_of(tab, tick), 20.0)
}

pub fn drag_note(tab: BrowserTab, note: Str, tick: Int) {
  pull_note(tab, note, tick)
  tab.pointer_up()
}

pub fn click_tick(tab: BrowserTab, lane: Str, tick: Int) {
  tab.point_at(track(lane: lane), x_of(tab, tick), 66.0)
  tab.pointer_down()
  tab.pointer_up()
}

// A mouse or a finger, in a window of a known size.
pub data Hand { tab: BrowserTab, is_finger: Bool, window: BoundingBox }

pub fn open_window(across: Int, down: Int, is_finger: Bool) -> Hand {
  tab = open_blank_tab()
  if is_finger { tab.add_touch_screen() }
  tab.resize(across, down)
  tab.visit("/")
  Hand {
    tab,
    is_finger,
    window: BoundingBox { x: 0.0, y: 0.0, width: F64(across), height: F64(down) },
  }
}

// There's a small window for each layout of the page and of the proposal's bar.
pub fn open_each_small_window() -> Hand {
  (across, down, is_finger) = each(
    (360, 360, true),
    (360, 640, true),
    (667, 375, true),
    (740, 360, true),
    (844, 390, true),
    (932, 430, true),
    (800, 360, false),
    (900, 700, false),
    (1100, 400, true),
    (1366, 360, false),
  )
  hand = open_window(across, down, is_finger)
  hand.tab.set_frame_rate(4)
  hand
}

pub fn page_top(tab: BrowserTab) -> F64 { tab.bounding_box(css("main")).y }

// The wheel is turned over the grove, which has nothing of its own to scroll.
pub fn scroll_page(tab: BrowserTab, down: F64) {
  wanted = page_top(tab) - down
  tab.hover(css("#grove"))
  tab.scroll_by(css("#grove"), 0.0, page_top(tab) - wanted)
}

pub fn is_within(inner: BoundingBox, outer: BoundingBox) -> Bool {
  outer.x - 1.0 <= inner.x
    and inner.x + inner.width <= outer.x + outer.width + 1.0
    and outer.y - 1.0 <= inner.y
    and inner.y + inner.height <= outer.y + outer.height + 1.0
}

// These parts of a proposal's words show whole in the window, where no notice covers them. They're
// read in the floating copy if there is one, and otherwise in the bar.
pub fn expect_legible(hand: Hand, parts: Str = "strong, p", text: Str? = none) {
  tab = hand.tab
  holder = if tab.count(css(".echo")) > 0 { ".echo" } else { ".message" }
  covers = if tab.count(css(".toast")) > 0 { tab.bounding_boxes(css(".toast")) } else { [] }
  for box in tab.bounding_boxes(css("{holder} > :is({parts})", text: text)) {
    expect is_within(box, tab.bounding_box(css(holder))) and is_within(box, hand.window)
    expect not covers.any(cover => cover.overlaps(box))
  }

  expect is_within(tab.bounding_box(css(".message")), tab.bounding_box(css(".proposal")))
  expect not tab.overflows_horizontally(css(holder))
}

// These three give a place in the window, for a Hand to aim at.
pub fn middle_of(tab: BrowserTab, target: Str) -> (F64, F64) {
  box = tab.bounding_box(target)
  (box.x + box.width / 2.0, box.y + box.height / 2.0)
}

pub fn place_in_grove(tab: BrowserTab, x: F64, y: F64) -> (F64, F64) {
  box = tab.bounding_box(css("#grove"))
  scale = min(box.width / 1080.0, box.height / 600.0)
  (box.x + box.width / 2.0 + (x - 540.0) * scale, box.y + y * scale)
}

pub fn place_of_tick(tab: BrowserTab, lane: Str, tick: Int) -> (F64, F64) {
  (tab.bounding_box(track(lane: lane)).x + x_of(tab, tick), middle_of(tab, track(lane: lane)).1)
}

pub fn Hand.tap(self, target: Str) {
  if @is_finger { @tab.tap(target) } else { @tab.click(target) }
}

pub fn Hand.press(self, at: (F64, F64)) {
  y = at.1 - page_top(@tab)
  if @is_finger { return @tab.finger_down(css("main"), at.0, y) }
  @tab.point_at(css("main"), at.0, y)
  @tab.pointer_down()
}

pub fn Hand.move(self, to: (F64, F64)) {
  y = to.1 - page_top(@tab)
  if @is_finger {
    @tab.finger_move(css("main"), to.0, y)
  } else {
    @tab.point_at(css("main"), to.0, y)
  }
}

pub fn Hand.let_go(self) {
  if @is_finger { @tab.finger_up() } else { @tab.pointer_up() }
}

pub fn Hand.drag(self, from: (F64, F64), across: F64) {
  @press(from)
  if across != 0.0 { @move((from.0 + across, from.1)) }
  @let_go()
}

// It then gives the page time to scroll, if it's going to.
pub fn Hand.tap_at(self, point: (F64, F64)) {
  @drag(point, 0.0)
  wait(500ms)
}
