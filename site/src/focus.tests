// These tests move the focus only as a person with a keyboard can.
import test_tabs { css, open_tab }
import ./sound/speaker { Speaker }
import ./visits { Ear, tab_to }

with test_tabs, Speaker = Ear {}

test "the keys lead from every net and branch to its own panel" {
  tab = open_tab("/")
  index = each(0..14)
  (piece, control) = if index < 11 {
    ("#net-{index}", "Take it down")
  } else {
    ("#branch-{index - 11}", "Prune this branch")
  }

  tab_to(tab, css(piece))
  tab.press("enter")
  tab.press("tab")
  expect tab.is_focused("Deselect")
  tab_to(tab, control)
  expect tab.count(css("{piece}.selected")) == 1
}

test "the keys lead from every lane's name to its branch's panel" {
  tab = open_tab("/")
  (lane, heading) = each(
    ("picual", "Picual branch"),
    ("kalamata", "Kalamata branch"),
    ("arbequina", "Arbequina branch"),
  )
  tab_to(tab, css(".{lane} .name"))
  tab.press("enter")
  tab.press("tab")
  expect tab.is_focused("Deselect") and tab.texts(css(".inspector h2")) == [heading]
}

test "a net still shows that it has the focus after Undo" {
  tab = open_tab("/")
  expect not tab.is_visible(css("#net-0 .highlight"))
  tab_to(tab, css("#net-0"))
  tab.press("up")
  expect tab.is_visible(css("#net-0 .highlight"))
  tab.press("ctrl+z")
  expect tab.is_focused(css("#net-0")) and tab.is_visible(css("#net-0 .highlight"))
}

test "whichever key is pressed on a piece, it stays highlighted while it has the focus" {
  tab = open_tab("/")
  piece = each("#net-0", "#branch-0")
  tab_to(tab, css(piece))
  for key in ["delete", "ctrl+z", "up", "ctrl+z", "ctrl+shift+z", "escape", "backspace"] {
    tab.press(key)
    expect tab.is_focused(css(piece)) and tab.is_visible(css("{piece} .highlight"))
  }

  tab.press("tab")
  expect not tab.is_visible(css("{piece} .highlight"))
}
