// Undo and Redo, and the promise that Undo brings back a grove that another has replaced.
import json
import random
import test_tabs { BrowserTab, css, open_tab, wait }
import ./rules/grove { Grove }
import ./rules/samples { stairs }
import ./rules/tunes { presets }
import ./sound/speaker { Speaker }
import ./visits {
  Ear, choose_from_groves, link_to, melody, net_names, open_grove, open_laptop, saved_grove,
}

with test_tabs, Speaker = Ear {}

const harvest_dance = presets[1].1
const my_melody = "G4 1, A4 2½, D5 3½, C5 5, A4 6½, E4 7½"
const set_aside = "Undo set aside another tab's work. Redo returns to it."

fn make_my_grove(tab: BrowserTab) -> Grove {
  tab.press_in("G4 on beat 2½", "shift+up")
  tab.click("Accept")
  expect melody(tab) == my_melody
  saved_grove(tab)
}

// Presses Undo or Redo until it's disabled, and returns each grove that it saved.
fn press_to_the_end(tab: BrowserTab, button: Str) -> List<Grove> {
  var passed = List<Grove>()
  while tab.is_enabled(button) {
    tab.click(button)
    passed.push(saved_grove(tab))
  }

  passed
}

test "each edit is one step to undo, and choosing the same thing twice is one edit" {
  tab = open_grove(stairs())
  tab.click("Dusk")
  tab.click("Dusk")
  tab.type("Tempo", "140")
  tab.click("Undo")
  expect tab.value("Tempo") == "96" and net_names(tab) == "C5 D4"
  tab.click("Undo")
  expect saved_grove(tab) == stairs() and tab.is_disabled("Undo")
  tab.click("Redo")
  tab.click("Redo")
  expect tab.is_visible("140 bpm") and tab.is_disabled("Redo")
}

test "a new edit ends Redo, and takes the place of the one that was undone" {
  tab = open_laptop()
  tab.click("Dusk")
  tab.click("Undo")
  expect tab.is_enabled("Redo")
  tab.click("Night")
  expect tab.is_disabled("Redo")
  expect press_to_the_end(tab, "Undo") == [presets[0].1]
  expect tab.attribute("Morning", "aria-pressed") == "true"
}

test "Undo brings my grove back after an edit in another tab, and Redo returns to that edit" {
  first = open_tab("/")
  mine = make_my_grove(first)
  is_by_link = each(true, false)
  second = open_tab(if is_by_link { link_to(harvest_dance) } else { "/" })
  if not is_by_link { choose_from_groves(second, "Harvest dance") }
  second.click("Open it")
  first.click("Night")
  at_night = net_names(first)

  expect press_to_the_end(second, "Undo") == [mine]
  expect melody(first) == my_melody and melody(second) == my_melody
  expect second.is_visible(set_aside)

  expect press_to_the_end(second, "Redo") == [Grove { ..harvest_dance, hour: :night }]
  expect net_names(first) == at_night and net_names(second) == at_night
}

test "Undo reaches each grove that was replaced, after more edits than it remembers" {
  set_time_limit(5m)
  tab = open_tab("/")
  mine = make_my_grove(tab)
  choose_from_groves(tab, "Harvest dance")
  tab.click("Open it")
  tab.type("Tempo", "100")
  choose_from_groves(tab, "Moonlit press")
  tab.click("Open it")
  tab.focus(css("#net-0"))
  tab.key_down("shift")
  for turn in 0..120 {
    key = if turn % 2 == 0 { "right" } else { "left" }
    tab.key_down(key)
    for _ in 1..10 { tab.key_repeat(key) }
    tab.key_up(key)
  }

  tab.key_up("shift")
  for _ in 0..1000 { tab.press("ctrl+z") }
  expect press_to_the_end(tab, "Undo") == [Grove { ..harvest_dance, tempo: 100 }, mine]
}

test "two tabs that have each replaced a grove can each bring theirs back" {
  first = open_grove(stairs())
  second = open_tab("/")
  choose_from_groves(first, "Harvest dance")
  first.click("Open it")
  second.click("Night")
  choose_from_groves(second, "Moonlit press")
  second.click("Open it")
  expect press_to_the_end(first, "Undo") == [stairs()]
  expect press_to_the_end(second, "Undo") == [Grove { ..harvest_dance, hour: :night }]
  expect first.is_visible(set_aside) and second.is_visible(set_aside)
}

test "a tab that has missed an edit gives way first, and its next Undo brings my grove back" {
  tab = open_grove(stairs())
  choose_from_groves(tab, "Harvest dance")
  tab.click("Open it")
  theirs = Grove { ..harvest_dance, tempo: 133 }
  tab.store(:local, "grove", json.encode(theirs), is_heard: false)
  expect press_to_the_end(tab, "Undo") == [theirs, stairs()]
  expect tab.has_text(css(".toast"), "Another tab had changed the grove")
  expect press_to_the_end(tab, "Redo") == [theirs]
}

test "the promise holds even if the grove that's opened is the same as mine" {
  tab = open_tab("/")
  choose_from_groves(tab, "Start from nothing")
  mine = saved_grove(tab)
  tab.reload()
  choose_from_groves(tab, "Start from nothing")
  tab.click("Open it")
  tab.store(:local, "grove", json.encode(stairs()))
  expect press_to_the_end(tab, "Undo") == [mine]
}

type Move = nudge | open_tune | open_link | undo | redo | their_edit | missed_edit

// Only the other tab sets a tempo this fast, so its work can be told from this tab's.
const their_least_tempo = 130

fn make_move(tab: BrowserTab, move: Move, turn: Int) {
  theirs = json.encode(Grove { ..saved_grove(tab), tempo: their_least_tempo + turn })
  match move {
    :nudge => tab.press_in(css("#net-0"), "shift+right")
    :open_tune => choose_from_groves(tab, presets[turn % 3].0)
    :open_link => tab.visit(link_to(Grove { ..stairs(), tempo: 60 + turn }))
    :undo => tab.press("ctrl+z")
    :redo => tab.press("ctrl+shift+z")
    :their_edit => tab.store(:local, "grove", theirs)
    :missed_edit => tab.store(:local, "grove", theirs, is_heard: false)
  }
}

test "whatever happens after the promise, Undo keeps it, and owns up to setting work aside" {
  set_time_limit(120s)
  var rng = random.new(each(0..24))
  tab = open_grove(stairs())
  var owed = List<Grove>()
  for turn in 0..16 {
    move = if turn == 0 { Move.open_tune } else { Move.all[rng.below(Move.all.size)] }
    before = saved_grove(tab)
    is_behind = tab.value("Tempo") != "{before.tempo}"
    make_move(tab, move, turn)
    if tab.is_visible("Open it") {
      tab.click("Open it")
      if not is_behind { owed.push(before) }
    }

    after = saved_grove(tab)
    if is_behind and move is not :their_edit | :missed_edit { expect after == before }
    if move == :undo { owed.retain(grove => grove != after) }

    loses_theirs =
      move == :undo and before.tempo >= their_least_tempo and after.tempo != before.tempo
    expect tab.is_visible(set_aside) == loses_theirs
    if loses_theirs {
      tab.click("Redo")
      expect saved_grove(tab) == before
      tab.click("Undo")
    }

    // The notices go by themselves.
    wait(20s)
  }

  passed = press_to_the_end(tab, "Undo")
  expect owed.all(grove => passed.has(grove))
}
