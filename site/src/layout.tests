// The panel, the lanes and their notes fit the window, and hide nothing.
import test_tabs { BrowserTab, css, open_tab }
import ./pointing { pull_in_grove }
import ./rules/samples { grove_with, trampoline }
import ./rules/tunes { presets }
import ./sound/speaker { Speaker }
import ./visits { Ear, choose_from_groves, melody, open_grove }

with test_tabs, Speaker = Ear {}

test "the page fits a phone, and a proposal doesn't move the lanes" {
  tab = open_tab("/")
  tab.resize(390, 800)
  lanes = tab.bounding_box(css(".lanes"))
  tab.press_in("G4 on beat 2½", "left")
  expect tab.is_visible("Accept") and tab.bounding_box(css(".lanes")) == lanes
  expect not tab.overflows_horizontally(css("html"))
}

fn expect_whole_panel(tab: BrowserTab) {
  panel = tab.bounding_box(css(".inspector"))
  buttons = tab.bounding_boxes(css(".inspector button"))
  expect buttons.size == 6 and panel.y + panel.height <= 800.0
  for box in buttons {
    expect panel.y <= box.y and box.y + box.height <= panel.y + panel.height
    expect panel.x <= box.x and box.x + box.width <= panel.x + panel.width
  }
}

test "with four lanes on a laptop, every button of a branch's panel shows whole" {
  tab = open_tab("/")
  tab.resize(each(1366, 1280), 800)
  choose_from_groves(tab, "Harvest dance")
  tab.click(css(".picual .name"))
  expect_whole_panel(tab)
  expect not tab.overflows_horizontally(css(".scroller"))
  tab.click("Transpose down")
  expect_whole_panel(tab)
  tab.click("Accept")
  expect melody(tab) == "D4 4, D4 6, D4 8, D4 2"
}

test "the panel shows whole even if the four lanes are crowded" {
  var crowd = copy presets[1].1
  crowd.branches[0].interval = :one_beat
  tab = open_grove(crowd)
  tab.resize(1366, 800)
  tab.click(css(".cerignola .name"))
  expect_whole_panel(tab)
}

test "no note hides another in a crowded lane, on a desktop or a phone" {
  var crowd = trampoline()
  crowd.branches[0].interval = :one_beat
  tab = open_grove(crowd)
  tab.resize(each(1280, 390), 800)
  lane = tab.bounding_box(css(".track"))
  boxes = tab.bounding_boxes(css(".note"))
  expect boxes.size == 128
  for i, box in boxes {
    expect lane.y <= box.y and box.y + box.height <= lane.y + lane.height
    expect boxes[..i].all(other => not other.overlaps(box))
  }
}

test "a lane doesn't grow until the drag that crowds it has ended" {
  var sparse = grove_with([])
  sparse.branches[0].interval = :one_beat
  tab = open_grove(sparse)
  picture = tab.bounding_box(css("#grove"))
  pull_in_grove(tab, (150, 250), (400, 250))
  expect tab.count(css(".note")) == 128 and tab.bounding_box(css("#grove")) == picture
  tab.pointer_up()
  expect tab.bounding_box(css("#grove")).height < picture.height
}
