// Reads back the drawings that a player steers by.
import test_tabs { BrowserTab, css, open_tab }
import ./pointing { drag_note }
import ./rules/grove { Branch, Grove }
import ./rules/samples { grove_with, net_at, ramp, stairs, steep }
import ./visits { note_names, open_grove }

with test_tabs

// The tick on which each match is centered, to a tenth.
fn ticks_of(tab: BrowserTab, selector: Str) -> List<F64> {
  track = tab.bounding_box(css(".track"))
  centers = tab.bounding_boxes(css(selector)).map(box => box.x + box.width / 2.0 - track.x)
  centers.map(x => (x / track.width * 32.0 - 0.5).round_to(1))
}

fn outline(tab: BrowserTab, selector: Str) -> Text { tab.attribute(css(selector), "d") else "" }

test "drops, openings and previewed notes are in their places on the timeline" {
  var delayed = stairs()
  delayed.branches[0].interval = :four_beats
  delayed.branches[0].drop_tick = 3
  tab = open_grove(delayed)
  tab.click("Keep later notes")
  tab.press_in("A4 near beat 7¼", "left")
  expect ticks_of(tab, ".drop") == [3.0, 19.0]
  expect ticks_of(tab, ".opening") == [20.0, 21.0, 22.0, 23.0, 24.0, 25.0, 26.0, 27.0, 28.0]
  expect ticks_of(tab, ".moving") == [25.0]
  expect ticks_of(tab, ".coming") == [9.0, 13.0, 29.0]
}

test "the previewed arc is the one that the olives take once it's accepted" {
  tab = open_grove(stairs())
  tab.press_in("A4 near beat 2½", "right")
  previewed = outline(tab, ".new-arc").replace("M", "L")
  expect not outline(tab, ".arc").ends_with(previewed)
  tab.click("Accept")
  expect outline(tab, ".arc").ends_with(previewed)
}

test "the previewed arc has the tick marks that it will have once it's accepted" {
  tab = open_grove(stairs())
  tab.press_in("A4 near beat 2½", "right")
  dashes = outline(tab, ".preview .ticks")
  third_beat = tab.attribute(css(".preview .beat", text: "3"), "transform")
  expect not outline(tab, ".flight .ticks").ends_with(dashes)
  tab.click("Accept")
  expect outline(tab, ".flight .ticks").ends_with(dashes)
  expect tab.attribute(css(".beat", text: "3"), "transform") == third_beat
}

test "nets are drawn at their own lengths and tilts, and paths from their own branches" {
  var pair = ramp()
  pair.branches.push(Branch { x: 900, y: 60, variety: :picual })
  tab = open_grove(pair)
  expect outline(tab, ".cord") == "M-50 0Q0 0 50 0"
  expect tab.attribute(css(".hammock"), "transform") == "translate(300 250) rotate(45)"
  expect outline(tab, ".kalamata .arc").starts_with("M300 100L")
  expect outline(tab, ".picual .arc").starts_with("M900 60L")
}

test "a net with a higher note is drawn shorter" {
  tab = open_grove(grove_with([
    net_at(600, 100, pitch: 0),
    net_at(600, 200, pitch: 5),
    net_at(600, 300, pitch: 15),
  ]))
  expect tab.texts(css(".net")) == ["C3", "C4", "C6"]
  expect outline(tab, "#net-0 .cord") == "M-95 0Q0 0 95 0"
  expect outline(tab, "#net-1 .cord") == "M-70 0Q0 0 70 0"
  expect outline(tab, "#net-2 .cord") == "M-20 0Q0 0 20 0"
}

test "a lane shows each step of its melody" {
  tab = open_tab("/")
  heights = tab.bounding_boxes(css(".picual .note")).map(box => box.y)
  expect heights.map(y => heights[0] - y) == [0.0, 11.0, 33.0, 22.0, 11.0, -11.0]
}

// The names in the picture, apart from those that are hidden.
fn names_of(tab: BrowserTab, selector: Str) -> Text {
  tab.texts(css("{selector} .hammock text")).join(" ")
}

test "a net that's drawn anew in a preview shows only its new name, until that's canceled" {
  tab = open_tab("/")
  (key, old_names, new_names) = each(
    ("delete", "E4", "G4 C5 A4 G4 D4"),
    ("up", "E4 G4 A4 G4 D4", "D5"),
    ("shift+up", "", "G4 A4 D5 C5 A4 E4"),
  )
  tab.press_in("C5 on beat 3½", key)
  expect names_of(tab, ".picual") == old_names and names_of(tab, ".preview") == new_names
  expect names_of(tab, ".kalamata") == "C3 G3"
  tab.click("Cancel")
  expect names_of(tab, ".picual") == "E4 G4 C5 A4 G4 D4"
}

test "a net whose move is refused shows its name only where it was tried" {
  tab = open_grove(steep())
  drag_note(tab, css(".note", text: "C3"), 12)
  expect names_of(tab, ".net") == "A4" and names_of(tab, ".preview.refused") == "C3"
}

test "a path has a mark wherever the olive is on a beat" {
  tab = open_grove(Grove { ..stairs(), nets: [] })
  expect tab.texts(css(".beat")) == ["2", "3"]
  expect tab.attribute(css(".beat", text: "2"), "transform") == "translate(300 160.48)"
  expect tab.attribute(css(".beat", text: "3"), "transform") == "translate(300 343.84)"
  expect (tab.attribute(css(".ticks"), "d") else "").starts_with("M296 103.6L304 103.6M296 114.88")
}

test "the timeline has every bounce of every olive, in its place" {
  tab = open_tab("/")
  expect note_names(tab) == ["C3 on beat 5", "G3 on beat 7", "C3 on beat 1", "G3 on beat 3"]
  expect note_names(tab, lane: "arbequina") == ["E5 on beat 4½", "D5 on beat 6", "G5 on beat 8"]
  note = tab.bounding_box("G3 on beat 3")
  number = tab.bounding_box(css(".ruler span", text: "3"))
  expect (note.x + note.width / 2.0).is_near(number.x + number.width / 2.0, 1.0)
  expect note.y < tab.bounding_box("C3 on beat 5").y
}
