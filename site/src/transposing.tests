import test_tabs { BrowserTab, css, open_tab, wait }
import ./pointing { drag_in_grove, pull_note, track, x_of }
import ./rules/grove { Net }
import ./rules/samples { Placement, net_at, tangled_grove, trio }
import ./rules/score { Score }
import ./rules/tunes { presets }
import ./sound/speaker { Speaker }
import ./visits {
  Ear, choose_from_groves, expect_same_backing, melody, message, net_names, note_names, notices,
  open_grove, open_laptop, saved_grove, tab_to,
}

with test_tabs, Speaker = Ear {}

fn transpose(tab: BrowserTab, lane: Str, way: Str, presses: Int = 1) {
  tab.click(css(".{lane} .name"))
  for _ in 0..presses { tab.click("Transpose {way}") }
}

test "a lane goes up a step once that's accepted, and one Undo puts its nets back" {
  tab = open_grove(presets[0].1)
  transpose(tab, "picual", "up")
  tab.reload()
  expect melody(tab) == "E4 1, G4 2½, C5 3½, A4 5, G4 6½, D4 7½"
  transpose(tab, "picual", "up")
  expect message(tab) == "Transpose Picual up 1 step? Every note keeps its time."
  expect tab.texts(css(".moving")) == ["G4", "A4", "D5", "C5", "A4", "E4"]
  expect tab.texts(css(".preview .hammock")) == tab.texts(css(".moving"))
  expect saved_grove(tab) == presets[0].1 and not tab.is_visible("Higher")

  tab.click("Accept")
  expect melody(tab) == "G4 1, A4 2½, D5 3½, C5 5, A4 6½, E4 7½"
  expect_same_backing(tab)
  (was, now) = (presets[0].1.nets, saved_grove(tab).nets)
  expect now == was[..6].map(net => Net { ..net, pitch: net.pitch + 1 }) + was[6..]
  tab.click("Undo")
  expect saved_grove(tab) == presets[0].1 and tab.is_disabled("Undo")
}

test "five presses make an octave, which is one step to undo" {
  tab = open_tab("/")
  transpose(tab, "kalamata", "up", presses: 5)
  expect tab.is_visible("Transpose Kalamata up 5 steps?")
  tab.click("Accept")
  expect melody(tab, lane: "kalamata") == "C4 5, G4 7, C4 1, G4 3"
  tab.click("Undo")
  expect_same_backing(tab)
}

test "a lane that has the lowest note can't go down" {
  tab = open_tab("/")
  transpose(tab, "kalamata", "down")
  expect tab.is_visible("The scale ends at C3, so Kalamata can't go any lower.")
  expect not tab.is_visible("Accept")
}

test "a press past the top of the scale leaves the earlier presses standing" {
  tab = open_tab("/")
  transpose(tab, "arbequina", "up", presses: 3)
  expect tab.is_visible("The scale ends at C6, so Arbequina can't go any higher.")
  expect tab.is_visible("Transpose Arbequina up 2 steps?")
  tab.click("Accept")
  expect melody(tab, lane: "arbequina") == "A5 4½, G5 6, C6 8"
}

test "a press replaces another lane's proposal, unless it would pass the scale's end" {
  tab = open_tab("/")
  transpose(tab, "picual", "down", presses: 2)
  transpose(tab, "kalamata", "down")
  expect tab.is_visible("Transpose Picual down 2 steps?")
  tab.click("Transpose up")
  expect tab.is_visible("Transpose Kalamata up 1 step?")
  expect tab.texts(css(".moving")) == ["D3", "A3", "D3", "A3"]
}

test "Cancel, another edit or coming back leaves nothing to accept, and the count starts again" {
  tab = open_tab("/")
  transpose(tab, "picual", "up")
  tab.click(each("Cancel", "Dusk", "Transpose down"))
  expect not tab.is_visible("Accept") and tab.count(css(".moving, .preview")) == 0
  tab.click("Transpose down")
  expect tab.is_visible("Transpose Picual down 1 step?")
}

test "a transposition that can't be done says why, and can't be accepted" {
  (grove, reason) = each(
    (trio(left: 310, right: 900), "Another branch plays one of its nets too."),
    (trio(), "No way was found that keeps every other note."),
  )
  tab = open_grove(grove)
  transpose(tab, "kalamata", "down", presses: 2)
  expect message(tab) == "Kalamata can't be transposed down 2 steps. {reason}"
  expect tab.is_disabled("Accept") and tab.count(css("button.refused")) == 16
}

test "hollow notes keep their exact times, and a silent net is left alone" {
  tab = open_tab("/")
  choose_from_groves(tab, "Start from nothing")
  tab.click(css(".kalamata .name"))
  expect tab.is_disabled("Transpose up") and tab.is_disabled("Transpose down")

  drag_in_grove(tab, (245, 250), (355, 250))
  drag_in_grove(tab, (745, 200), (855, 200))
  before = Score(saved_grove(tab))
  expect before.grove.nets == [net_at(300, 250, pitch: 8), net_at(800, 200, pitch: 8)]
  expect tab.count(css(".note.hollow")) > 16
  transpose(tab, "kalamata", "up")
  tab.click("Accept")
  after = Score(saved_grove(tab))
  expect tab.texts(css(".note")) == List.filled(32, "A4") and net_names(tab) == "A4 G4"
  expect after.notes().map(note => note.step()) == before.notes().map(note => note.step())
}

test "Shift with Up or Down on a note transposes its lane, and Up alone retunes the note" {
  set_time_limit(120s)
  tab = open_tab("/")
  tab_to(tab, "A4 on beat 5")
  for key in ["shift+up", "shift+down"] { tab.press(key) }
  expect not tab.is_visible("Accept")
  for key in ["shift+down", "enter"] { tab.press(key) }
  expect melody(tab) == "D4 1, E4 2½, A4 3½, G4 5, E4 6½, C4 7½"
  for key in ["shift+up", "shift+up", "up", "enter"] { tab.press(key) }
  expect melody(tab) == "D4 1, E4 2½, A4 3½, A4 5, E4 6½, C4 7½"
}

test "a transposition drops a move, whatever the switch says, and is heard at a new tempo" {
  tab = open_tab("/")
  tab.set_frame_rate(2)
  tab.click("Keep later notes")
  tab.press_in("G4 on beat 2½", "right")
  for _ in 0..2 { tab.press("shift+up") }
  tab.click("Hear it first")
  tab.type("Tempo", "120")
  wait(3.5s)
  strikes = Speaker.play.calls.map(call => call.args.strike).filter(it => it.variety == :picual)
  expect strikes.map(it => it.hertz.round()) == [440.0, 523.0, 659.0, 587.0, 523.0, 392.0]

  tab.click("Accept")
  expect melody(tab) == "A4 1, C5 2½, E5 3½, D5 5, C5 6½, G4 7½"
  expect saved_grove(tab).tempo == 120
}

test "keys and buttons add up in one proposal, which goes on being heard" {
  tab = open_tab("/")
  tab.set_frame_rate(2)
  transpose(tab, "arbequina", "down")
  tab.press_in("G4 on beat 2½", "shift+up")
  tab.click("Hear it first")
  tab.press("shift+up")
  transpose(tab, "picual", "up")
  expect tab.is_visible("Transpose Picual up 3 steps?")
  expect tab.attribute("Hear it first", "aria-pressed") == "true"
}

test "a press past the scale's end leaves a move standing" {
  tab = open_tab("/")
  tab.press_in("G3 on beat 3", "left")
  tab.press("shift+down")
  expect tab.is_visible("Move G3 to beat 2¾?")
}

test "a transposition ends a drag that's under way" {
  tab = open_tab("/")
  pull_note(tab, "G4 on beat 2½", 7)
  tab.press("shift+up")
  tab.point_at(track(), x_of(tab, 8), 20.0)
  tab.pointer_up()
  tab.press("enter")
  expect melody(tab) == "G4 1, A4 2½, D5 3½, C5 5, A4 6½, E4 7½"
}

test "in any grove, Accept saves just the transposition that's shown, as one step to undo" (
  placements: [Placement; 3],
  is_up: Bool,
) {
  set_time_limit(120s)
  grove = tangled_grove(placements)
  tab = open_grove(grove)
  if note_names(tab).is_empty() { return }
  transpose(tab, "kalamata", if is_up { "up" } else { "down" }, presses: 2)
  expect saved_grove(tab) == grove
  if not tab.is_visible("Hear it first") { return }

  (notes, nets) = (note_names(tab), tab.texts(css(".preview .hammock")))
  arc = (tab.attribute(css(".new-arc"), "d") else "no arc").replace("M", "L")
  tab.click("Accept")
  expect note_names(tab) == notes and tab.texts(css(".net.kalamata")) == nets
  expect (tab.attribute(css(".kalamata .arc"), "d") else "").replace("M", "L").ends_with(arc)
  tab.click("Undo")
  expect saved_grove(tab) == grove
}

test "the notice names the end of the hour's own scale" {
  tab = open_laptop()
  tab.click("Dusk")
  transpose(tab, "kalamata", "down")
  expect notices(tab) == ["The scale ends at D3, so Kalamata can't go any lower."]
  expect not tab.is_visible("Accept")
}
