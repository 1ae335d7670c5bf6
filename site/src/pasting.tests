// Page tests of bringing a listing of one's own.
import test_tabs { css, open_tab }

with test_tabs

test "a pasted listing is counted, opens at its longest chain, and outlasts a reload" {
  tab = open_tab("/")
  tab.click("2 looping")
  tab.click("Paste a listing")
  expect tab.is_disabled("Explore it")
  tab.type("Listing", "d/a -> b\nd/b -> ../f\nz -> f\nf\ng\nbad ->")
  expect tab.texts(css(".found")) == ["1 folder, 2 files and 3 links"]
  expect tab.texts(css(".problems p")) == ["Line 6: This link has no target."]
  tab.click("Explore it")
  expect tab.texts(css(".tree-pane .name")) == ["/", "d", "a", "b", "f", "g", "z"]
  expect tab.value("Path") == "/d/a" and tab.count(css(".ideas")) == 0
  tab.reload()
  expect tab.texts(css(".verdict > *")) == ["Leads, in 2 hops, to the file", "/f"]
}

test "closing the dialog changes nothing, and keeps what was typed" {
  tab = open_tab("/")
  tab.click("Paste a listing")
  tab.type("Listing", "a -> b")
  tab.click("Cancel")
  expect tab.is_visible("27 links")
  tab.click("Paste a listing")
  expect tab.value("Listing") == "a -> b" and not tab.is_visible("Tangles and traps")
}

test "a new listing warns that it clears the moves, and does" {
  tab = open_tab("/")
  tab.click("Try a move")
  tab.click("Rename a library")
  tab.click("Move with 1 repair")
  tab.click("Try a move")
  tab.type("Move", "/opt")
  tab.click("Paste a listing")
  expect tab.is_visible("A new listing clears the 1 move that you've made.")
  tab.click("Tangles and traps")
  tab.click("Explore it")
  expect tab.texts(css(".verdict h2")) == ["/attic/note"] and tab.is_visible("Moves made")
  tab.click("Try a move")
  expect tab.value("Move") == ""
}

test "a listing that the browser can't save can still be explored" {
  tab = open_tab("/")
  tab.set_storage_full(true)
  tab.click("Paste a listing")
  tab.type("Listing", "only/files")
  tab.click("Explore it")
  expect tab.is_visible("0 links") and tab.value("Path") == "/"
}
