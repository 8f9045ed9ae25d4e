// What the page tests share: ways to open the page, work its controls and read it back. Drags are
// in pointing.tests, and groves in rules/samples.tests.
import codec
import json
import test_tabs { BrowserTab, css, open_blank_tab }
import ./rules/grove { Grove, read_grove }
import ./rules/samples { stairs }
import ./sound/speaker { Speaker, Strike }

// This stands in for the synthesizer, and tests read the calls that it gets.
pub data Ear {}

pub Ear is Speaker {
  fn wake(self) {}
  fn play(self, _strike: Strike) {}
}

pub fn open_grove(grove: Grove) -> BrowserTab {
  tab = open_blank_tab()
  tab.store(:local, "grove", json.encode(grove))
  tab.visit("/")
  tab
}

// A first visit, so the grove is First light.
pub fn open_laptop() -> BrowserTab {
  tab = open_blank_tab()
  tab.resize(1366, 800)
  tab.visit("/")
  tab
}

// The stairs, at a tempo that makes 128 steps a second and a loop of 4 seconds. With few frames, a
// test is quicker.
pub fn start_playing(frame_rate: Int = 4) -> BrowserTab {
  tab = open_grove(Grove { ..stairs(), tempo: 120 })
  tab.set_frame_rate(frame_rate)
  tab.click("Play")
  tab
}

// This is spelled out, so a test fails if the page stops reading the links that are already shared.
pub fn link_to(grove: Grove) -> Text { "/#{codec.base64(json.encode(grove))}" }

pub fn choose_from_groves(tab: BrowserTab, item: Str) {
  tab.click("Groves")
  tab.click(item)
}

pub fn saved_grove(tab: BrowserTab) -> Grove {
  read_grove(tab.stored(:local, "grove") else "") else panic("no valid grove is saved")
}

pub fn net_names(tab: BrowserTab) -> Text { tab.texts(css(".net")).join(" ") }

// What a screen reader calls each note on the timeline.
pub fn note_names(tab: BrowserTab, lane: Str = "kalamata") -> List<Text> {
  notes = ".lane.{lane} .track button"
  List.filled_by(tab.count(css(notes)), i => tab.name_of(css("{notes}:nth-of-type({i + 1})")))
}

pub fn message(tab: BrowserTab) -> Text { tab.texts(css(".message > *")).join(" ") }

pub fn notices(tab: BrowserTab) -> List<Text> { tab.texts(css(".toast > span")) }

// A lane's notes in brief, as in "E4 1, G4 2½".
pub fn melody(tab: BrowserTab, lane: Str = "picual") -> Text {
  note_names(tab, lane: lane).join(", ").replace(" on beat", "")
}

// The notes of First light's other two lanes are as they were.
pub fn expect_same_backing(tab: BrowserTab) {
  expect melody(tab, lane: "kalamata") == "C3 5, G3 7, C3 1, G3 3"
  expect melody(tab, lane: "arbequina") == "E5 4½, D5 6, G5 8"
}

pub fn tab_to(tab: BrowserTab, target: Str) {
  for _ in 0..60 {
    if tab.is_focused(target) { return }
    tab.press("tab")
  }

  panic("Tab never reached {target}")
}
