// A press or a drag does the same however the page is scrolled.
import test_tabs { BoundingBox, BrowserTab, becomes_true, css }
import ./pointing {
  Hand, middle_of, open_window, page_top, place_in_grove, place_of_tick, scroll_page,
}
import ./rules/geometry { pixels }
import ./rules/tunes { presets }
import ./sound/speaker { Speaker }
import ./visits { Ear, message, saved_grove }

with test_tabs, Speaker = Ear {}

fn g3_net(tab: BrowserTab) -> (F64, F64) { place_in_grove(tab, 593.0, 463.0) }

test "on a phone that has scrolled, a net follows the finger" {
  hand = open_window(390, 844, true)
  tab = hand.tab
  match each("olive", "foot", "top") {
    "olive" => hand.tap(css(".picual .name"))
    "foot" => scroll_page(tab, 5000.0)
    else => {}
  }

  (top, from) = (page_top(tab), g3_net(tab))
  hand.press(from)
  hand.move((from.0 + 30.0, from.1))
  expect page_top(tab) == top
  hand.let_go()
  expect saved_grove(tab).nets[7].middle == presets[0].1.nets[7].middle.plus(pixels(83, 0))
}

fn after_picuals_olive() -> Hand {
  hand = open_window(800, 900, false)
  hand.tap(css(".picual .name"))
  expect page_top(hand.tab) < 0.0
  hand
}

test "once the page has scrolled, a click on a net that slips a pixel only selects it" {
  hand = after_picuals_olive()
  hand.drag(g3_net(hand.tab), 1.0)
  expect hand.tab.texts(css(".net.selected")) == ["G3"] and hand.tab.stored(:local, "grove") is none
}

test "once the page has scrolled, a click on the sky that slips a pixel hangs no net" {
  hand = after_picuals_olive()
  hand.drag(place_in_grove(hand.tab, 350.0, 380.0), 1.0)
  expect hand.tab.count(css(".net")) == 11 and hand.tab.stored(:local, "grove") is none
}

test "once the page has scrolled, a click on an empty tick proposes a note there" {
  hand = after_picuals_olive()
  hand.drag(place_of_tick(hand.tab, "picual", 4), 0.0)
  expect message(hand.tab) == "Write D4 on beat 2? Every other note is kept."
}

type Start = nothing | branch | net | long_proposal
type Target = net | sky | note | tick | tilt

fn set_up(tab: BrowserTab, start: Start) {
  match start {
    :nothing => tab.focus("Write a note for Kalamata")
    :branch => tab.press_in(css(".picual .name"), "enter")
    :net => tab.focus(css("#net-0"))
    :long_proposal => {
      tab.focus("G4 on beat 2½")
      for _ in 0..5 { tab.press("right") }
    }
  }
}

fn place_of(tab: BrowserTab, target: Target) -> (F64, F64) {
  match target {
    :net => g3_net(tab)
    :sky => place_in_grove(tab, 350.0, 380.0)
    :tick => place_of_tick(tab, "picual", 3)
    :note => middle_of(tab, "E4 on beat 1")
    :tilt => middle_of(tab, "Tilt")
  }
}

fn layout(tab: BrowserTab) -> List<BoundingBox> {
  tab.bounding_boxes(css(".controls, .stage, .lanes, .proposal, .inspector"))
}

test "in any window, nothing on the page shifts until the hand lets go" {
  set_time_limit(120s)
  (across, down, is_finger) = each(
    (360, 640, true),
    (390, 844, true),
    (740, 360, true),
    (844, 390, true),
    (800, 900, false),
    (1366, 800, false),
  )
  start = Start.all[each(0..Start.all.size)]
  hand = open_window(across, down, is_finger)
  tab = hand.tab
  for target in Target.all {
    set_up(tab, start)
    if target == :tilt {
      if start is :nothing | :branch { continue }
      tab.hover("Tilt")
    }

    // The page goes as far down as leaves the target in view, where a shorter page would jump.
    scroll_page(tab, place_of(tab, target).1 - 40.0)
    (before, from) = (layout(tab), place_of(tab, target))
    hand.press(from)
    expect layout(tab) == before
    if target != :tick { hand.move((from.0 + 30.0, from.1)) }
    expect layout(tab) == before
    hand.let_go()
    if target == :tick { expect message(tab).contains("on beat 1¾") }
    tab.press("escape")
    if tab.is_enabled("Undo") { tab.press("ctrl+z") }
  }
}

test "the wheel doesn't move the page under a drag, and does again afterward" {
  hand = open_window(800, 600, false)
  tab = hand.tab
  scroll_page(tab, 300.0)
  (top, from) = (page_top(tab), place_of(tab, each(Target.net, Target.note)))
  hand.press(from)
  hand.move((from.0 + 30.0, from.1))
  tab.scroll_by(css("main"), 0.0, 50.0)
  expect page_top(tab) == top
  hand.let_go()
  scroll_page(tab, -5000.0)
  expect page_top(tab) == 0.0
}

test "if the page is scrolled in the middle of a drag, the net still goes as far as the hand did" {
  hand = open_window(800, 700, false)
  tab = hand.tab
  from = g3_net(tab)
  hand.press(from)
  tab.press("pagedown")
  expect becomes_true(2s, () => page_top(tab) < -100.0)
  hand.move((from.0 + 20.0, from.1))
  hand.let_go()
  expect saved_grove(tab).nets[7].middle == presets[0].1.nets[7].middle.plus(pixels(27, 0))
}
