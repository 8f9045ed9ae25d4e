// The grove is kept in the browser.
import test_tabs { css }
import ./rules/grove { Grove }
import ./rules/samples { stairs }
import ./visits { net_names, open_grove }

with test_tabs

test "the hour retunes the nets, and is still there after a reload" {
  tab = open_grove(stairs())
  expect net_names(tab) == "A4 C4"
  tab.click("Night")
  tab.reload()
  expect net_names(tab) == "F4 A3"
}

test "a damaged save gives way to the first grove" {
  expect open_grove(Grove { ..stairs(), branches: [] }).count(css(".bough")) == 3
}

test "the grove can still be edited when the browser's storage is full" {
  tab = open_grove(stairs())
  tab.set_storage_full(true)
  tab.type("Tempo", "140")
  tab.click("Night")
  expect tab.is_visible("140 bpm") and net_names(tab) == "F4 A3"
}
