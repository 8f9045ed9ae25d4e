// The page as a whole. Each subject has a file of its own beside this one.
import test_tabs { css, open_tab, wait }
import ./rules/samples { stairs }
import ./sound/speaker { Speaker }
import ./visits { Ear, net_names, open_grove, saved_grove }

with test_tabs

test "the first visit shows a grove that's ready to play" {
  tab = open_tab("/")
  expect net_names(tab) == "E4 G4 C5 A4 G4 D4 C3 G3 E5 D5 G5"
  expect tab.count(css(".bough")) == 3 and tab.count(css(".flight")) == 3
}

test "the real synthesizer plays without an error" {
  set_time_limit(120s)
  tab = open_tab("/")
  tab.set_frame_rate(4)
  tab.click("Play")
  wait(3s)
  expect tab.is_visible("Pause")
}

test "random clicks and keys never break the page" with Speaker = Ear {} {
  set_time_limit(180s)
  tab = open_grove(stairs())
  tab.set_frame_rate(2)
  tab.run_random_steps(80)
  expect saved_grove(tab).is_valid()
}
