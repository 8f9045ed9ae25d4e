// The page as a whole. Each subject has a file of its own beside this one.
import test_tabs { css, open_tab, wait }
import ./pointing { drag_note }
import ./rules/samples { stairs }
import ./rules/tunes { presets }
import ./sound/speaker { Speaker, now }
import ./visits {
  Ear, expect_same_backing, melody, message, net_names, open_grove, open_laptop, saved_grove,
}

with test_tabs

test "the first visit shows a grove that's ready to play" {
  tab = open_tab("/")
  expect net_names(tab) == "E4 G4 C5 A4 G4 D4 C3 G3 E5 D5 G5"
  expect tab.count(css(".bough")) == 3 and tab.count(css(".flight")) == 3
}

test "README.md's first tune goes as it's told there" with Speaker = Ear {} {
  tab = open_laptop()
  tab.set_frame_rate(2)
  expect melody(tab) == "E4 1, G4 2½, C5 3½, A4 5, G4 6½, D4 7½"

  drag_note(tab, "G4 on beat 2½", 7)
  expect message(tab) == "Move G4 to beat 2¾? Every other note is kept."
  expect tab.is_visible(css(".new-arc")) and tab.count(css(".preview .hammock")) > 0

  // The drag has plucked the net once. At 96 beats a minute, there are 6.4 ticks in a second.
  tab.click("Hear it first")
  started = now()
  wait(4.5s)
  strikes =
    Speaker.play.calls[1..].map(call => call.args.strike).filter(it => it.variety == :picual)
  expect strikes.map(it => ((it.time - started) * 6.4).round())
    == [0.0, 7.0, 10.0, 16.0, 22.0, 26.0]
  expect tab.stored(:local, "grove") is none

  tab.click("Accept")
  expect melody(tab) == "E4 1, G4 2¾, C5 3½, A4 5, G4 6½, D4 7½"
  expect_same_backing(tab)
  expect saved_grove(tab) != presets[0].1

  tab.click("Undo")
  expect saved_grove(tab) == presets[0].1
}

test "the real synthesizer plays without an error" {
  set_time_limit(120s)
  tab = open_tab("/")
  tab.set_frame_rate(4)
  tab.click("Play")
  wait(3s)
  expect tab.is_visible("Pause")
}

test "random clicks and keys never break the page" with Speaker = Ear {} {
  set_time_limit(180s)
  tab = open_grove(stairs())
  tab.set_frame_rate(2)
  tab.run_random_steps(80)
  expect saved_grove(tab).is_valid()
}
