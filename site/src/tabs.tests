// Two tabs share one grove. What Undo has promised across them is in undoing.tests.
import json
import test_tabs { BrowserTab, css }
import ./pointing { drag_in_grove }
import ./rules/grove { Grove }
import ./rules/samples { grove_with, stairs }
import ./sound/speaker { Speaker }
import ./visits { Ear, net_names, open_grove, saved_grove }

with test_tabs, Speaker = Ear {}

test "another tab's edit is shown, and leaves nothing to undo here if no grove was promised" {
  tab = open_grove(stairs())
  tab.click("Dusk")
  tab.store(:local, "grove", json.encode(Grove { ..stairs(), hour: :night }))
  expect net_names(tab) == "F4 A3" and tab.is_disabled("Undo")
}

fn theirs() -> Grove { Grove { ..grove_with([]), tempo: 133 } }

// A tab that's frozen, or in the browser's back/forward cache, doesn't hear what other tabs save.
fn miss_their_edit(tab: BrowserTab) {
  tab.hide()
  tab.store(:local, "grove", json.encode(theirs()), is_heard: false)
  tab.show()
}

test "changing the hour in a tab that has slept doesn't bring back its old grove" {
  tab = open_grove(stairs())
  miss_their_edit(tab)
  tab.click("Night")
  expect saved_grove(tab).nets == theirs().nets
}

fn make_edit(tab: BrowserTab, name: Str) {
  match name {
    "drag" => drag_in_grove(tab, (460, 310), (600, 300))
    "nudge" => tab.press_in(css("#net-1"), "up")
    "slide" => tab.type("Tempo", "70")
    "fit" => {
      tab.press_in("C4 near beat 3½", "right")
      tab.press("enter")
    }
    "remove" => tab.press_in(css("#net-1"), "delete")
    "Add a branch" => {
      tab.click("Deselect")
      tab.click(name)
    }
    else => tab.click(name)
  }
}

test "whatever a tab that has slept is asked to do, it shows the newer grove and leaves it saved" {
  tab = open_grove(stairs())
  tab.type("Tempo", "100")
  tab.click("Dusk")
  tab.click("Undo")
  tab.click(css(".lane .name"))
  miss_their_edit(tab)
  make_edit(
    tab,
    each("drag", "nudge", "slide", "fit", "remove", "Add a branch", "Hang a net", "Undo", "Redo"),
  )
  expect saved_grove(tab) == theirs()
  expect tab.is_visible("133 bpm") and tab.is_disabled("Undo") and tab.is_disabled("Redo")
  expect tab.has_text(css(".toast"), "Another tab had changed the grove")
}

test "a save that failed isn't taken for another tab's edit" {
  tab = open_grove(stairs())
  tab.set_storage_full(true)
  tab.type("Tempo", "140")
  tab.click("Add a branch")
  tab.set_storage_full(false)
  tab.click("Night")
  expect saved_grove(tab).tempo == 140 and saved_grove(tab).branches.size == 2
}
