// Changing nets and branches with the panel and the keys.
import test_tabs { css, open_tab }
import ./rules/samples { grove_with, net_at, stairs }
import ./sound/speaker { Speaker }
import ./visits { Ear, net_names, note_names, open_grove, saved_grove }

with test_tabs, Speaker = Ear {}

test "a net's sliders retune and tilt it, and the new pitch is heard" {
  tab = open_grove(stairs())
  tab.focus(css(".net", text: "C4"))
  expect tab.texts(css(".inspector output")) == ["140 cm, 262 Hz", "0°"]
  tab.type("Pitch", "14")
  tab.type("Tilt", "-20")
  expect tab.texts(css(".inspector output")) == ["50 cm, 880 Hz", "-20°"]
  expect saved_grove(tab).nets[1] == net_at(460, 310, pitch: 14, tilt: -20)
  expect Speaker.play.calls.map(call => call.args.strike.hertz) == [880.0]
}

test "a slider can't push a net out of the grove" {
  tab = open_grove(grove_with([net_at(55, 200)]))
  tab.focus(css(".net"))
  tab.type("Pitch", "0")
  expect net_names(tab) == "A4" and tab.value("Pitch") == "9"
}

test "a net is moved by the arrow keys, and taken down" {
  tab = open_grove(stairs())
  tab.press_in(css(".net", text: "A4"), "up")
  expect saved_grove(tab).nets[0] == net_at(300, 242, tilt: 45)
  tab.click("Take it down")
  expect net_names(tab) == "C4" and note_names(tab).is_empty()
  expect not tab.is_visible("Take it down")
}

test "a branch's timing moves its notes, and leaves its path alone" {
  tab = open_grove(stairs())
  path = tab.attribute(css(".arc"), "d")
  tab.click(css(".lane .name"))
  tab.type("How often it drops", "An olive every 4 beats")
  tab.type("First drop", "2")
  expect tab.texts(css(".inspector output")) == ["beat 1½"]
  expect note_names(tab) == ["A4 near beat 3", "C4 near beat 4", "A4 near beat 7", "C4 near beat 8"]
  expect tab.attribute(css(".arc"), "d") == path
}

test "a grove has from one branch to four" {
  tab = open_grove(stairs())
  tab.click(css(".lane .name"))
  expect tab.is_disabled("Prune this branch")
  for _ in 0..3 {
    tab.click("Deselect")
    tab.click("Add a branch")
  }

  tab.click("Deselect")
  expect tab.is_disabled("Add a branch")
  tab.click(css(".picual .name"))
  tab.click("Prune this branch")
  expect tab.texts(css(".name small")) == ["harp", "bell", "kalimba"]
}

test "nets that are hung by the button land on ticks" {
  tab = open_grove(grove_with([]))
  for _ in 0..2 {
    tab.click(css(".lane .name"))
    tab.click("Hang a net")
  }

  expect note_names(tab) == ["G4 on beat 2½", "G4 on beat 4"]
}

test "Hang a net hangs one in the grove that the page opens with" {
  tab = open_tab("/")
  tab.click(css(".{each("picual", "kalamata", "arbequina")} .name"))
  tab.click("Hang a net")
  expect tab.count(css(".net")) == 12 and tab.count(css("#net-11.selected")) == 1
}
