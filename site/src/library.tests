import test_tabs { BrowserTab, css, open_tab, role }
import ./rules/samples { stairs }
import ./rules/tunes { presets }
import ./visits { net_names, open_grove, open_laptop, saved_grove }

with test_tabs

test "another grove can be opened, and Undo brings back the player's own" {
  tab = open_grove(stairs())
  (choice, nets) = each(("Moonlit press", 9), ("Surprise me", 9), ("Start from nothing", 0))
  tab.click("Groves")
  tab.click(choice)
  tab.click("Open it")
  expect tab.count(css(".net")) == nets
  tab.click("Undo")
  expect saved_grove(tab) == stairs()
}

test "listening to a tune doesn't cost the player their own grove" {
  tab = open_grove(stairs())
  tab.click("Groves")
  tab.click("Harvest dance")
  tab.reload()
  expect saved_grove(tab) == stairs()
}

fn link_to_stairs() -> Text {
  tab = open_grove(stairs())
  tab.click("Copy a link")
  link = tab.copied() else ""
  tab.close()
  "/#{link.cut('#').1 else ""}"
}

test "a link opens the same grove for a friend, whose edits then outlast a reload" {
  friend = open_tab(link_to_stairs(), browser: "friend")
  expect saved_grove(friend) == stairs()
  friend.click("Night")
  friend.reload()
  expect net_names(friend) == "F4 A3" and not friend.is_visible("Open it")
}

test "a link asks before it replaces a grove" {
  link = link_to_stairs()
  friend = open_tab("/", browser: "friend")
  friend.click("Night")
  friend.visit(link)
  friend.click("Keep mine")
  expect saved_grove(friend).hour == :night
  friend.visit(link)
  friend.click("Open it")
  expect saved_grove(friend) == stairs()
}

test "a link that's cut short is reported" {
  friend = open_tab(link_to_stairs().first_bytes(60), browser: "friend")
  expect friend.is_visible("That link has no grove in it. It may have been cut short.")
}

// The ways are the menu's five items, and then a link.
fn choose_another_grove(tab: BrowserTab, way: Int) {
  if way == 5 { return tab.visit(link_to_stairs()) }
  tab.click("Groves")
  items = tab.texts(role(:menuitem))
  expect items.size == 5
  tab.click(items[way])
}

test "a grove that the player has edited is replaced only if they agree, by any way" {
  tab = open_tab("/", browser: "friend")
  if each(false, true) {
    tab.click("Groves")
    tab.click("Start from nothing")
  }

  tab.click("Add a branch")
  own = saved_grove(tab)
  if each(false, true) { tab.reload() }

  way = each(0..6)
  choose_another_grove(tab, way)
  expect saved_grove(tab) == own
  tab.click("Keep mine")
  expect saved_grove(tab) == own

  choose_another_grove(tab, way)
  tab.click("Open it")
  expect saved_grove(tab) != own
  tab.click("Undo")
  expect saved_grove(tab) == own
}

test "the player isn't asked while they only go from tune to tune" {
  tab = open_tab("/")
  choose_another_grove(tab, 1)
  tab.reload()
  for (way, nets) in [(3, 9), (4, 0), (0, 11)] {
    choose_another_grove(tab, way)
    expect tab.count(css(".net")) == nets
  }
}

test "a link to the grove that's already saved opens without asking, and isn't an edit" {
  first = open_laptop()
  first.click("Night")
  first.click("Copy a link")
  link = first.copied() else panic("no link was copied")
  second = open_tab("/#{link.cut('#').1 else panic("the link has no code")}")
  expect net_names(second) == net_names(first) and not second.is_visible("Open it")
  expect second.is_disabled("Undo") and second.address() == "/"
  first.click("Undo")
  expect saved_grove(first) == presets[0].1
}
