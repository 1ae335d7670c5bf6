// Page tests of what a reload keeps, and of what the page says about that.
import test_tabs { BrowserTab, css, open_tab }

with test_tabs

fn explore(tab: BrowserTab, listing: Str) {
  tab.click("Paste a listing")
  tab.paste("Listing", listing)
  tab.click("Explore it")
}

fn make_move(tab: BrowserTab, from: Str, to: Str) {
  tab.click("Try a move")
  tab.type("Move", from)
  tab.type("to", to)
  tab.click(css(".summary .primary"))
}

fn notices(tab: BrowserTab) -> List<Text> { tab.texts(css(".unkept strong")) }

const listing_notice = "This listing isn't kept, so a reload will lose it and any moves made in it."

test "a listing that's too large to keep says so in each tab, until work is kept again" {
  set_time_limit(2m)
  tab = open_tab("/")

  // The browser keeps about 5 MB. Comments get past that without a tree that's slow to draw.
  explore(tab, "f\nl -> f\n" + "# {"x".repeat(1000)}\n".repeat(7000))
  for mode in ["Follow a path", "Try a move", "Moves made"] {
    tab.click(mode)
    expect notices(tab) == [listing_notice]
  }

  make_move(tab, "/f", "/g")
  tab.click(css("button[aria-label^=Copy]"))
  expect (tab.copied() else "").lines()[6..] == ["mv -T ./f ./g", "ln -sfT -- g ./l"]
  expect notices(tab) == [listing_notice]

  explore(tab, "a -> b")
  expect notices(tab) == [] and not tab.screen().contains("saved")
  tab.reload()
  expect tab.texts(css(".tree-pane .name")) == ["/", "a"] and notices(tab) == []
}
