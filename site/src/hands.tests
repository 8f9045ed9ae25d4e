// A mouse or a finger that aims at places in the window, as a hand does. Tests that use it notice
// if the page moves underneath.
import test_tabs { BoundingBox, BrowserTab, css, open_blank_tab }

pub data Hand { tab: BrowserTab, is_finger: Bool, window: BoundingBox }

pub fn open_window(across: Int, down: Int, is_finger: Bool) -> Hand {
  tab = open_blank_tab()
  if is_finger { tab.add_touch_screen() }
  tab.resize(across, down)
  tab.visit("/")
  Hand {
    tab,
    is_finger,
    window: BoundingBox { x: 0.0, y: 0.0, width: F64(across), height: F64(down) },
  }
}

pub fn page_top(tab: BrowserTab) -> F64 { tab.bounding_box(css("main")).y }

// The wheel is turned over the grove, which has nothing of its own to scroll.
pub fn scroll_page(tab: BrowserTab, down: F64) {
  wanted = page_top(tab) - down
  tab.hover(css("#grove"))
  tab.scroll_by(css("#grove"), 0.0, page_top(tab) - wanted)
}

pub fn is_within(inner: BoundingBox, outer: BoundingBox) -> Bool {
  outer.x - 1.0 <= inner.x
    and inner.x + inner.width <= outer.x + outer.width + 1.0
    and outer.y - 1.0 <= inner.y
    and inner.y + inner.height <= outer.y + outer.height + 1.0
}

pub fn Hand.tap(self, target: Str) {
  if @is_finger { @tab.tap(target) } else { @tab.click(target) }
}

pub fn Hand.press(self, at: (F64, F64)) {
  y = at.1 - page_top(@tab)
  if @is_finger { return @tab.finger_down(css("main"), at.0, y) }
  @tab.point_at(css("main"), at.0, y)
  @tab.pointer_down()
}

pub fn Hand.move(self, to: (F64, F64)) {
  y = to.1 - page_top(@tab)
  if @is_finger {
    @tab.finger_move(css("main"), to.0, y)
  } else {
    @tab.point_at(css("main"), to.0, y)
  }
}

pub fn Hand.let_go(self) {
  if @is_finger { @tab.finger_up() } else { @tab.pointer_up() }
}

pub fn Hand.drag(self, from: (F64, F64), across: F64) {
  @press(from)
  if across != 0.0 { @move((from.0 + across, from.1)) }
  @let_go()
}
