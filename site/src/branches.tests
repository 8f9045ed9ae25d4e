// The other page tests use the first branch, so they can't tell if the page takes it for another.
import test_tabs { css }
import ./rules/grove { Branch, Grove }
import ./rules/samples { net_at, stairs }
import ./sound/speaker { Speaker }
import ./visits { Ear, note_names, open_grove, saved_grove }

with test_tabs, Speaker = Ear {}

// The first branch plays a G3 at step 113, and the second plays the stairs.
fn soloists() -> Grove {
  Grove {
    branches: [
      Branch { x: 900, y: 60, variety: :kalamata, interval: :eight_beats },
      Branch { ..stairs().branches[0], variety: :picual },
    ],
    nets: [net_at(900, 250, pitch: 3, tilt: 45)] + stairs().nets,
  }
}

test "a held note shades its own openings, in its own lane" {
  tab = open_grove(soloists())

  // The fall has ticks 1 to 9, and the arc after it has ticks 7 to 14.
  (note, openings) = each(("A4 near beat 2½", 9), ("C4 near beat 3½", 8))
  tab.press_in(note, "left")
  expect tab.count(css(".picual .opening")) == openings
  expect tab.count(css(".kalamata .opening")) == 0
}

test "a note of the second branch is previewed and moved, and the first branch's stays" {
  tab = open_grove(soloists())
  tab.press_in("A4 near beat 2½", "left")
  expect tab.is_visible("Every other note is kept.")
  tab.click("Keep later notes")
  expect tab.texts(css(".message .badge")) == ["C4: 0.1 ticks later"]
  expect (tab.attribute(css(".new-arc"), "d") else "").starts_with("M300 236.8L")
  tab.click("Accept")
  expect note_names(tab, lane: "picual") == ["A4 on beat 2½", "C4 on beat 3½"]
  expect note_names(tab) == ["G3 near beat 2¾"]
  expect saved_grove(tab).nets[0] == soloists().nets[0]
}

test "Snap to ticks snaps the branch that's selected" {
  tab = open_grove(soloists())
  tab.click(css(".picual .name"))
  tab.click("Snap to ticks")
  tab.click("Accept")
  expect note_names(tab, lane: "picual") == ["A4 on beat 2½", "C4 on beat 3½"]
  expect note_names(tab) == ["G3 near beat 2¾"]
}

test "each branch has its own olives and beat marks" {
  tab = open_grove(soloists())
  (variety, tip, second_beat) = each(
    ("kalamata", "translate(900 60)", "translate(900 120.48)"),
    ("picual", "translate(300 100)", "translate(300 160.48)"),
  )
  expect tab.attribute(css(".olive.{variety}"), "transform") == "{tip} rotate(0)"
  expect tab.attribute(css(".flight.{variety} .beat", text: "2"), "transform") == second_beat
}
