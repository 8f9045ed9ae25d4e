// The page promises that Undo brings back a grove that another has replaced.
import codec
import json
import test_tabs { BrowserTab, css, open_tab }
import ./rules/grove { Grove }
import ./rules/tunes { presets }
import ./sound/speaker { Speaker }
import ./visits { Ear, melody, net_names, saved_grove }

with test_tabs, Speaker = Ear {}

const harvest_dance = presets[1].1
const my_melody = "G4 1, A4 2½, D5 3½, C5 5, A4 6½, E4 7½"
const set_aside = "Undo set aside another tab's work. Redo returns to it."

fn make_my_grove(tab: BrowserTab) -> Grove {
  tab.press_in("G4 on beat 2½", "shift+up")
  tab.click("Accept")
  expect melody(tab) == my_melody
  saved_grove(tab)
}

fn link_to(grove: Grove) -> Text { "/#{codec.base64(json.encode(grove))}" }

fn choose(tab: BrowserTab, tune: Str) {
  tab.click("Groves")
  tab.click(tune)
}

// Presses Undo or Redo until it's disabled, and returns each grove that it saved.
fn press_to_the_end(tab: BrowserTab, button: Str) -> List<Grove> {
  var passed = List<Grove>()
  while tab.is_enabled(button) {
    tab.click(button)
    passed.push(saved_grove(tab))
  }

  passed
}

test "Undo brings my grove back after an edit in another tab, and Redo returns to that edit" {
  first = open_tab("/")
  mine = make_my_grove(first)
  is_by_link = each(true, false)
  second = open_tab(if is_by_link { link_to(harvest_dance) } else { "/" })
  if not is_by_link { choose(second, "Harvest dance") }
  second.click("Open it")
  first.click("Night")
  at_night = net_names(first)

  expect press_to_the_end(second, "Undo") == [mine]
  expect melody(first) == my_melody and melody(second) == my_melody
  expect second.is_visible(set_aside)

  expect press_to_the_end(second, "Redo") == [Grove { ..harvest_dance, hour: :night }]
  expect net_names(first) == at_night and net_names(second) == at_night
}

test "Undo reaches each grove that was replaced, after more edits than it remembers" {
  set_time_limit(5m)
  tab = open_tab("/")
  mine = make_my_grove(tab)
  choose(tab, "Harvest dance")
  tab.click("Open it")
  tab.type("Tempo", "100")
  choose(tab, "Moonlit press")
  tab.click("Open it")
  tab.focus(css("#net-0"))
  tab.key_down("shift")
  for turn in 0..120 {
    key = if turn % 2 == 0 { "right" } else { "left" }
    tab.key_down(key)
    for _ in 1..10 { tab.key_repeat(key) }
    tab.key_up(key)
  }

  tab.key_up("shift")
  for _ in 0..1000 { tab.press("ctrl+z") }
  expect press_to_the_end(tab, "Undo") == [Grove { ..harvest_dance, tempo: 100 }, mine]
}
