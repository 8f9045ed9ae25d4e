import test_tabs { css, open_tab, wait }
import ./rules/samples { grove_with, net_at }
import ./rules/tunes { presets }
import ./sound/speaker { Speaker }
import ./visits { Ear, expect_same_backing, melody, message, open_grove, open_laptop, saved_grove }

with test_tabs, Speaker = Ear {}

test "Up retunes a note, and the proposal outlasts a change of tempo while it's heard" {
  tab = open_tab("/")
  tab.set_frame_rate(2)
  tab.press_in("A4 on beat 5", "up")
  tab.click("Hear it first")
  tab.type("Tempo", "120")
  expect message(tab) == "Retune A4 to C5? Every other note is kept."
  expect saved_grove(tab).nets == presets[0].1.nets
  wait(3.5s)
  strikes = Speaker.play.calls.map(call => call.args.strike).filter(it => it.variety == :picual)
  expect strikes.map(it => it.hertz.round()) == [330.0, 392.0, 523.0, 523.0, 392.0, 294.0]

  tab.click("Accept")
  expect melody(tab) == "E4 1, G4 2½, C5 3½, C5 5, G4 6½, D4 7½"
  expect_same_backing(tab)
  expect saved_grove(tab).nets[3].pitch == 10 and saved_grove(tab).tempo == 120
}

test "a finger retunes a note for each of its olives, whatever the switch says" {
  tab = open_tab("/")
  tab.tap("Keep later notes")
  tab.tap("G3 on beat 3")
  for button in ["Lower", "Lower", "Higher"] { tab.tap(button) }
  expect tab.texts(css(".moving")) == ["E3"] and tab.texts(css(".coming")) == ["E3"]
  expect tab.texts(css(".preview .hammock")) == ["E3"]
  tab.tap("Accept")
  expect melody(tab, lane: "kalamata") == "C3 5, E3 7, C3 1, E3 3"
}

test "retuning stops at the scale's ends, and coming back leaves nothing to accept" {
  (net, onward, back, last) = each(
    (net_at(300, 250, pitch: 14, tilt: 45), "up", "down", "C6"),
    (net_at(300, 250, pitch: 1, tilt: 45), "down", "up", "C3"),
  )
  tab = open_grove(grove_with([net]))
  tab.focus(css("button.note"))
  for _ in 0..3 { tab.press(onward) }
  expect tab.texts(css("button.note")) == [last] and tab.is_enabled("Accept")
  tab.press(back)
  expect not tab.is_visible("Accept")
}

test "retuning takes the place of a move that hasn't been accepted" {
  tab = open_tab("/")
  tab.focus("A4 on beat 5")
  for key in ["right", "down", "enter"] { tab.press(key) }
  expect melody(tab) == "E4 1, G4 2½, C5 3½, G4 5, G4 6½, D4 7½"
}

test "a note goes up the scale of the hour, and keeps that place in another hour's scale" {
  tab = open_laptop()
  for target in ["Night", "E4 on beat 2½", "Higher"] { tab.click(target) }
  expect message(tab) == "Retune E4 to F4? Every other note is kept."
  tab.click("Accept")
  expect melody(tab) == "C4 1, F4 2½, A4 3½, F4 5, E4 6½, B3 7½"
  tab.click("Morning")
  expect melody(tab) == "E4 1, A4 2½, C5 3½, A4 5, G4 6½, D4 7½"
}
