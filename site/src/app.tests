import test_tabs { css, open_tab }

with test_tabs

test "picking an entry in the tree says where it leads" {
  tab = open_tab("/")
  expect tab.texts(css(".verdict > *"))
    == ["Leads, in 3 hops, to the file", "/opt/aurora/128.0/aurora-bin"]
  tab.click("1 broken")
  tab.click(css(`.name[title="/etc/resolv.conf"]`))
  expect tab.texts(css(".verdict > *")) == ["Comes to a dead end", "There's no “run” in /"]
  tab.click(css(`.name[title="/etc"]`))
  expect tab.texts(css(".verdict > *")) == ["Goes straight to the folder", "/etc"]
}

test "the tree counts its links, and can show just those that are in trouble" {
  tab = open_tab("/")
  expect tab.texts(css(".tree-pane .segmented button"))
    == ["All", "27 links", "1 broken", "2 looping"]
  tab.click("2 looping")
  expect tab.texts(css(".tree-pane .name")) == ["/", "usr", "lib", "libGL.so", "libGL.so.1"]
  expect tab.texts(css(".tree-pane .target")) == ["→ libGL.so.1", "→ /lib/libGL.so"]
  expect tab.texts(css(".tree-pane .badge")) == ["loops", "loops"]
}
