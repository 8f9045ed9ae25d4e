import test_tabs { BrowserTab, css, open_tab, role }
import ./rules/samples { stairs }
import ./rules/tunes { presets }
import ./visits { choose_from_groves, link_to, net_names, open_grove, open_laptop, saved_grove }

with test_tabs

test "another grove can be opened, and Undo brings back the player's own" {
  tab = open_grove(stairs())
  (choice, nets) = each(("Moonlit press", 9), ("Surprise me", 9), ("Start from nothing", 0))
  choose_from_groves(tab, choice)
  tab.click("Open it")
  expect tab.count(css(".net")) == nets
  tab.click("Undo")
  expect saved_grove(tab) == stairs()
}

test "listening to a tune doesn't cost the player their own grove" {
  tab = open_grove(stairs())
  choose_from_groves(tab, "Harvest dance")
  tab.reload()
  expect saved_grove(tab) == stairs()
}

fn copy_link(tab: BrowserTab) -> Text {
  tab.click("Copy a link")
  link = tab.copied() else panic("no link was copied")
  "/#{link.cut('#').1 else panic("the link has no code")}"
}

test "a link opens the same grove for a friend, whose edits then outlast a reload" {
  link = copy_link(open_grove(stairs()))
  expect link == link_to(stairs())
  friend = open_tab(link, browser: "friend")
  expect saved_grove(friend) == stairs()
  friend.click("Night")
  friend.reload()
  expect net_names(friend) == "F4 A3" and not friend.is_visible("Open it")
}

test "a link asks before it replaces a grove" {
  link = link_to(stairs())
  friend = open_tab("/", browser: "friend")
  friend.click("Night")
  friend.visit(link)
  friend.click("Keep mine")
  expect saved_grove(friend).hour == :night
  friend.visit(link)
  friend.click("Open it")
  expect saved_grove(friend) == stairs()
}

test "a link that's cut short is reported" {
  friend = open_tab(link_to(stairs()).first_bytes(60), browser: "friend")
  expect friend.is_visible("That link has no grove in it. It may have been cut short.")
}

const menu: List<Text> = [
  "First light", "Harvest dance", "Moonlit press", "Surprise me", "Start from nothing",
]

test "the Groves menu has three tunes, and two ways to start afresh" {
  tab = open_tab("/")
  tab.click("Groves")
  expect tab.texts(role(:menuitem)) == menu
}

test "a grove that the player has edited is replaced only if they agree, by any way" {
  tab = open_tab("/", browser: "friend")
  if each(false, true) { choose_from_groves(tab, "Start from nothing") }

  tab.click("Add a branch")
  own = saved_grove(tab)
  if each(false, true) { tab.reload() }

  // The ways are the menu's items, and then a link.
  way = menu.get(each(0..=menu.size))
  for answer in ["Keep mine", "Open it"] {
    if way is some(item) { choose_from_groves(tab, item) } else { tab.visit(link_to(stairs())) }
    expect saved_grove(tab) == own
    tab.click(answer)
    expect (saved_grove(tab) == own) == (answer == "Keep mine")
  }

  tab.click("Undo")
  expect saved_grove(tab) == own
}

test "the player isn't asked while they only go from tune to tune" {
  tab = open_tab("/")
  choose_from_groves(tab, "Harvest dance")
  tab.reload()
  for (item, nets) in [("Surprise me", 9), ("Start from nothing", 0), ("First light", 11)] {
    choose_from_groves(tab, item)
    expect tab.count(css(".net")) == nets
  }
}

test "a link to the grove that's already saved opens without asking, and isn't an edit" {
  first = open_laptop()
  first.click("Night")
  second = open_tab(copy_link(first))
  expect net_names(second) == net_names(first) and not second.is_visible("Open it")
  expect second.is_disabled("Undo") and second.address() == "/"
  first.click("Undo")
  expect saved_grove(first) == presets[0].1
}
