// What Delete does depends on the focus, on what's selected and on what's proposed.
import test_tabs { BrowserTab, css }
import ./rules/grove { Grove }
import ./rules/samples { stairs }
import ./rules/tunes { presets }
import ./sound/speaker { Speaker }
import ./visits {
  Ear, choose_from_groves, message, net_names, open_grove, open_laptop, saved_grove,
}

with test_tabs, Speaker = Ear {}

test "Delete takes down one net, however often it's pressed" {
  tab = open_grove(stairs())
  key = each("delete", "backspace")
  tab.press_in(css(".net", text: "A4"), key)
  tab.press(key)
  expect net_names(tab) == "C4"
  tab.press("ctrl+z")
  expect net_names(tab) == "A4 C4"
  tab.press("ctrl+shift+z")
  expect net_names(tab) == "C4"
}

test "Delete doesn't take down a note's net at once after a click on a button" {
  tab = open_grove(presets[0].1)
  tab.set_frame_rate(2)
  tab.press_in("C5 on beat 3½", "delete")
  tab.click(each("Cancel", "Hear it first", "Higher", "Play"))
  tab.press("delete")
  expect saved_grove(tab) == presets[0].1
}

test "Delete doesn't take down a transposed note's net at once after a click on a button" {
  tab = open_grove(presets[0].1)
  tab.set_frame_rate(2)
  tab.press_in("C5 on beat 3½", "shift+up")
  tab.click(each("Hear it first", "Play"))
  tab.press("delete")
  expect saved_grove(tab) == presets[0].1 and not tab.is_visible("Accept")
}

test "Delete prunes the selected branch at once, even under a proposal or an open menu" {
  tab = open_laptop()
  tab.click(css(".picual .name"))
  tab.click(each("Transpose up", "Groves"))
  tab.press("delete")
  expect saved_grove(tab).branches == presets[0].1.branches[1..]
  expect saved_grove(tab).nets == presets[0].1.nets and not tab.is_visible("Accept")
  tab.press("ctrl+z")
  expect saved_grove(tab) == presets[0].1 and tab.is_disabled("Undo")
}

fn retune_g4(tab: BrowserTab) -> Grove {
  for target in ["G4 on beat 2½", "Higher", "Accept"] { tab.click(target) }
  saved_grove(tab)
}

test "straight after Accept, Delete removes nothing and proposes nothing" {
  tab = open_laptop()
  retuned = retune_g4(tab)
  tab.press("delete")
  expect saved_grove(tab) == retuned and not tab.is_visible("Accept")
}

test "after Accept and Play, Delete takes down the note's net at once" {
  tab = open_laptop()
  tab.set_frame_rate(2)
  retuned = retune_g4(tab)
  tab.click("Play")
  tab.press("delete")
  expect saved_grove(tab).nets == retuned.nets[..1] + retuned.nets[2..]
  expect tab.count(css(".net")) == 10
  tab.click("Undo")
  expect saved_grove(tab) == retuned
}

test "Delete leaves a grove's only branch" {
  tab = open_laptop()
  choose_from_groves(tab, "Start from nothing")
  bare = saved_grove(tab)
  tab.click(css(".kalamata .name"))
  tab.press("delete")
  expect tab.count(css(".bough")) == 1 and saved_grove(tab) == bare
}

// What the page has come to: the question that stands, and whatever has gone from First light.
fn result_of_delete(tab: BrowserTab) -> Text {
  grove = saved_grove(tab)
  var facts = List<Text>()
  if tab.is_visible("Accept") { facts.push(message(tab).cut(' ').0) }
  for i, net in presets[0].1.nets {
    if not grove.nets.has(net) { facts.push("net {i} gone") }
  }

  for branch in presets[0].1.branches {
    if not grove.branches.has(branch) { facts.push("{branch.variety.label} gone") }
  }

  facts.join(", ")
}

test "wherever the focus is and whatever is proposed, Delete does one thing" {
  set_time_limit(120s)

  // The first key is pressed on the C5, whose net is the third. The last column is with Shift.
  (proposing, focus, alone, shifted) = each(
    ("up", "G3 on beat 3", "Erase", "Erase"),
    ("up", "Cancel", "Erase", "Erase"),
    ("shift+up", "Cancel", "", ""),
    ("escape", "Keep later notes", "", ""),
    ("up", css("#net-2"), "net 2 gone", ""),
    ("shift+up", css("#net-7"), "net 7 gone", ""),
    ("up", css("#branch-1"), "Kalamata gone", "Retune"),
    ("shift+up", css("#branch-0"), "Picual gone", "Transpose"),
    ("up", "Tempo", "Erase", "Retune"),
    ("shift+up", "Tempo", "", "Transpose"),
    ("escape", "Tempo", "net 2 gone", ""),
  )
  (key, expected) = each(("delete", alone), ("backspace", alone), ("shift+delete", shifted))
  tab = open_grove(presets[0].1)
  tab.press_in("C5 on beat 3½", proposing)
  tab.press_in(focus, key)
  expect result_of_delete(tab) == expected
}

test "Delete removes nothing from inside a select or a dialog" {
  tab = open_grove(presets[0].1)
  tab.click(css(".picual .name"))
  if each(true, false) { tab.focus("How often it drops") } else { tab.click("Help") }
  tab.press(each("delete", "backspace"))
  expect saved_grove(tab) == presets[0].1
}
