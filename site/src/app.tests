import json
import test_tabs { css, open_tab, wait }
import ./rules/grove { Grove }
import ./rules/samples { stairs }
import ./visits { net_names, note_names, open_grove, saved_grove }

with test_tabs

test "the first visit shows a grove that's ready to play" {
  tab = open_tab("/")
  expect net_names(tab) == "E4 G4 C5 A4 G4 D4 C3 G3 E5 D5 G5"
  expect tab.count(css(".bough")) == 3 and tab.count(css(".flight")) == 3
}

test "the real synthesizer plays without an error" {
  set_time_limit(120s)
  tab = open_tab("/")
  tab.set_frame_rate(4)
  tab.click("Play")
  wait(3s)
  expect tab.is_visible("Pause")
}

test "a path has a mark wherever the olive is on a beat" {
  tab = open_grove(Grove { ..stairs(), nets: [] })
  expect tab.texts(css(".beat")) == ["2", "3"]
  expect tab.attribute(css(".beat", text: "2"), "transform") == "translate(300 160.48)"
  expect tab.attribute(css(".beat", text: "3"), "transform") == "translate(300 343.84)"
  expect (tab.attribute(css(".ticks"), "d") else "").starts_with("M296 103.6L304 103.6M296 114.88")
}

test "the hour retunes the nets, and is still there after a reload" {
  tab = open_grove(stairs())
  expect net_names(tab) == "A4 C4"
  tab.click("Night")
  tab.reload()
  expect net_names(tab) == "F4 A3"
}

test "each edit is one step to undo, and choosing the same thing twice is one edit" {
  tab = open_grove(stairs())
  tab.click("Dusk")
  tab.click("Dusk")
  tab.type("Tempo", "140")
  tab.click("Undo")
  expect tab.value("Tempo") == "96" and net_names(tab) == "C5 D4"
  tab.click("Undo")
  expect saved_grove(tab) == stairs() and tab.is_disabled("Undo")
  tab.click("Redo")
  tab.click("Redo")
  expect tab.is_visible("140 bpm") and tab.is_disabled("Redo")
}

test "another tab's edit is shown, and can't be undone from here" {
  tab = open_grove(stairs())
  tab.click("Dusk")
  tab.store(:local, "grove", json.encode(Grove { ..stairs(), hour: :night }))
  expect net_names(tab) == "F4 A3" and tab.is_disabled("Undo")
}

test "a damaged save gives way to the first grove" {
  expect open_grove(Grove { ..stairs(), branches: [] }).count(css(".bough")) == 3
}

test "the grove can still be edited when the browser's storage is full" {
  tab = open_grove(stairs())
  tab.set_storage_full(true)
  tab.type("Tempo", "140")
  tab.click("Night")
  expect tab.is_visible("140 bpm") and net_names(tab) == "F4 A3"
}

test "the timeline has every bounce of every olive, in its place" {
  tab = open_tab("/")
  expect note_names(tab) == ["C3 on beat 5", "G3 on beat 7", "C3 on beat 1", "G3 on beat 3"]
  expect note_names(tab, lane: "arbequina") == ["E5 on beat 4½", "D5 on beat 6", "G5 on beat 8"]
  note = tab.bounding_box("G3 on beat 3")
  number = tab.bounding_box(css(".ruler span", text: "3"))
  expect (note.x + note.width / 2.0).is_near(number.x + number.width / 2.0, 1.0)
  expect note.y < tab.bounding_box("C3 on beat 5").y
}

test "the page fits a phone, and a proposal doesn't move the lanes" {
  tab = open_tab("/")
  tab.resize(390, 800)
  lanes = tab.bounding_box(css(".lanes"))
  tab.press_in("G4 on beat 2½", "left")
  expect tab.is_visible("Accept") and tab.bounding_box(css(".lanes")) == lanes
  expect not tab.overflows_horizontally(css("html"))
}
