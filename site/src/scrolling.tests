// A press or a drag does the same however the page is scrolled. These tests aim at places in the
// window, as a hand does, so they notice if the page moves underneath.
import test_tabs { BrowserTab, css, open_blank_tab }
import ./rules/geometry { pixels }
import ./rules/tunes { presets }
import ./sound/speaker { Speaker }
import ./visits { Ear, message, saved_grove }

with test_tabs, Speaker = Ear {}

data Hand { tab: BrowserTab, is_finger: Bool }

fn open_window(across: Int, down: Int, is_finger: Bool) -> Hand {
  tab = open_blank_tab()
  if is_finger { tab.add_touch_screen() }
  tab.resize(across, down)
  tab.visit("/")
  Hand { tab, is_finger }
}

fn page_top(tab: BrowserTab) -> F64 { tab.bounding_box(css("main")).y }

fn Hand.tap(self, target: Str) {
  if @is_finger { @tab.tap(target) } else { @tab.click(target) }
}

fn Hand.press(self, at: (F64, F64)) {
  y = at.1 - page_top(@tab)
  if @is_finger { return @tab.finger_down(css("main"), at.0, y) }
  @tab.point_at(css("main"), at.0, y)
  @tab.pointer_down()
}

fn Hand.move(self, to: (F64, F64)) {
  y = to.1 - page_top(@tab)
  if @is_finger {
    @tab.finger_move(css("main"), to.0, y)
  } else {
    @tab.point_at(css("main"), to.0, y)
  }
}

fn Hand.let_go(self) {
  if @is_finger { @tab.finger_up() } else { @tab.pointer_up() }
}

fn Hand.drag(self, from: (F64, F64), across: F64) {
  @press(from)
  if across != 0.0 { @move((from.0 + across, from.1)) }
  @let_go()
}

// Where a point of the grove is in the window.
fn in_grove(tab: BrowserTab, x: F64, y: F64) -> (F64, F64) {
  box = tab.bounding_box(css("#grove"))
  scale = min(box.width / 1080.0, box.height / 600.0)
  (box.x + box.width / 2.0 + (x - 540.0) * scale, box.y + y * scale)
}

fn on_picual_tick(tab: BrowserTab, tick: Int) -> (F64, F64) {
  box = tab.bounding_box(css(".picual .track"))
  (box.x + box.width * (F64(tick) + 0.5) / 32.0, box.y + box.height / 2.0)
}

fn g3_net(tab: BrowserTab) -> (F64, F64) { in_grove(tab, 593.0, 463.0) }

fn scroll_to_foot(tab: BrowserTab) { tab.scroll_by(css("h1"), 0.0, 5000.0) }

test "on a phone that has scrolled, a net follows the finger" {
  hand = open_window(390, 844, true)
  tab = hand.tab
  match each("olive", "foot", "top") {
    "olive" => hand.tap(css(".picual .name"))
    "foot" => scroll_to_foot(tab)
    else => {}
  }

  (top, from) = (page_top(tab), g3_net(tab))
  hand.press(from)
  hand.move((from.0 + 30.0, from.1))
  expect page_top(tab) == top
  hand.let_go()
  expect saved_grove(tab).nets[7].middle == presets[0].1.nets[7].middle.plus(pixels(83, 0))
}

fn after_picuals_olive() -> Hand {
  hand = open_window(800, 900, false)
  hand.tap(css(".picual .name"))
  expect page_top(hand.tab) < 0.0
  hand
}

test "once the page has scrolled, a click on a net that slips a pixel only selects it" {
  hand = after_picuals_olive()
  hand.drag(g3_net(hand.tab), 1.0)
  expect hand.tab.texts(css(".net.selected")) == ["G3"] and hand.tab.stored(:local, "grove") is none
}

test "once the page has scrolled, a click on the sky that slips a pixel hangs no net" {
  hand = after_picuals_olive()
  hand.drag(in_grove(hand.tab, 350.0, 380.0), 1.0)
  expect hand.tab.count(css(".net")) == 11 and hand.tab.stored(:local, "grove") is none
}

test "once the page has scrolled, a click on an empty tick proposes a note there" {
  hand = after_picuals_olive()
  hand.drag(on_picual_tick(hand.tab, 4), 0.0)
  expect message(hand.tab) == "Write D4 on beat 2? Every other note is kept."
}
