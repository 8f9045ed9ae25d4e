import test_tabs { css, open_tab }

with test_tabs

test "the first visit shows a grove that's ready to play" {
  tab = open_tab("/")
  expect tab.texts(css(".net")).join(" ") == "E4 G4 C5 A4 G4 D4 C3 G3 E5 D5 G5"
  expect tab.count(css(".bough")) == 3 and tab.count(css(".flight")) == 3
}
