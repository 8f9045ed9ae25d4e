// A tab that's frozen, or in the browser's back/forward cache, doesn't hear what other tabs save.
import json
import test_tabs { BrowserTab }
import ./rules/grove { Grove }
import ./rules/samples { grove_with }
import ./sound/speaker { Speaker }
import ./visits { Ear, open_grove, saved_grove, stairs }

with test_tabs, Speaker = Ear {}

fn theirs() -> Grove { Grove { ..grove_with([]), tempo: 133 } }

fn miss_their_edit(tab: BrowserTab) {
  tab.hide()
  tab.store(:local, "grove", json.encode(theirs()), is_heard: false)
  tab.show()
}

test "changing the hour in a tab that has slept doesn't bring back its old grove" {
  tab = open_grove(stairs())
  miss_their_edit(tab)
  tab.click("Night")
  expect saved_grove(tab).nets == theirs().nets
}
