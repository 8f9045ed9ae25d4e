import test_tabs { css, open_tab, wait }
import ./pointing { click_tick, track, x_of }
import ./rules/samples { grove_with, net_at }
import ./rules/tunes { presets }
import ./sound/speaker { Speaker }
import ./visits {
  Ear, choose_from_groves, expect_same_backing, melody, message, open_grove, saved_grove, tab_to,
}

with test_tabs, Speaker = Ear {}

test "a click on an empty tick proposes the pitch before it, which Up raises" {
  tab = open_grove(presets[0].1)
  click_tick(tab, "picual", 12)
  expect message(tab) == "Write C5 on beat 4? Every other note is kept."
  tab.press("up")
  expect tab.texts(css(".coming")) == ["D5"] and saved_grove(tab) == presets[0].1
  previewed = tab.attribute(css(".preview .hammock", text: "D5"), "transform")

  tab.click("Accept")
  expect melody(tab) == "E4 1, G4 2½, C5 3½, D5 4, A4 5, G4 6½, D4 7½"
  expect_same_backing(tab)
  expect tab.count(css(".net")) == 12
  expect tab.attribute(css("#net-11 .hammock"), "transform") == previewed
  tab.click("Undo")
  expect saved_grove(tab) == presets[0].1
}

test "a finger writes a note, which each of the branch's olives plays" {
  tab = open_tab("/")
  tab.finger_down(track(), x_of(tab, 4), 30.0)
  tab.finger_up()
  expect tab.texts(css(".coming")) == ["C3", "C3"]
  tab.tap("Accept")
  expect melody(tab, lane: "kalamata") == "C3 5, C3 6, G3 7, C3 1, C3 2, G3 3"
  expect melody(tab) == "E4 1, G4 2½, C5 3½, A4 5, G4 6½, D4 7½" and tab.count(css(".net")) == 12
}

test "no note is written in a full grove" {
  tab = open_grove(grove_with(List.filled_by(32, i => net_at(900, 100 + 10 * i))))
  click_tick(tab, "kalamata", 6)
  expect message(tab) == "C4 can't be written on beat 2½. The grove is full, with 32 nets."
  expect tab.is_disabled("Accept") and tab.texts(css(".coming.refused")) == ["C4"]
}

test "a tune is written from nothing, with the keyboard alone" {
  tab = open_tab("/")
  choose_from_groves(tab, "Start from nothing")
  tab_to(tab, "Write a note for Kalamata")
  for _ in 0..14 { tab.press("right") }
  tab.press("enter")
  expect message(tab) == "C4 can't be written on beat 4½. No olive is in the air then."
  expect tab.is_disabled("Accept")

  for (key, presses) in [("left", 8), ("right", 4), ("right", 4)] {
    for _ in 0..presses { tab.press(key) }
    tab.press("enter")
    tab.press("enter")
  }

  expect melody(tab, lane: "kalamata") == "C4 2½, C4 3½, C4 4½, C4 6½, C4 7½, C4 8½"
  expect tab.count(css(".net")) == 3
}

test "a click beside a note, on its own tick, takes hold of it and writes nothing" {
  tab = open_tab("/")
  click_tick(tab, "picual", 10)
  expect tab.is_focused("C5 on beat 3½") and not tab.is_visible("Accept")
}

test "a shaded tick can be written on, and a second click keeps the chosen pitch" {
  tab = open_tab("/")
  tab.click("G4 on beat 2½")
  click_tick(tab, "picual", 8)
  tab.click("Lower")
  click_tick(tab, "picual", 8)
  expect message(tab) == "Write E4 on beat 3? Every other note is kept."
  tab.press("delete")
  expect not tab.is_visible("Accept") and tab.count(css(".net")) == 11
}

test "a new note stops at the scale's end, and can be heard first" {
  tab = open_grove(grove_with([]))
  tab.set_frame_rate(2)
  tab.focus("Write a note for Kalamata")
  for _ in 0..6 { tab.press("right") }
  tab.press("enter")
  for _ in 0..7 { tab.press("down") }
  tab.click("Hear it first")
  wait(2s)
  expect Speaker.play.calls.map(call => call.args.strike.hertz.round()) == [131.0]
  expect saved_grove(tab).nets.is_empty()
}
