import test_tabs { css, open_tab, wait }
import ./page_helpers { open_listing }

with test_tabs

test "picking an entry in the tree says where it leads" {
  tab = open_tab("/")
  expect tab.texts(css(".verdict > *"))
    == ["Leads, in 3 hops, to the file", "/opt/aurora/128.0/aurora-bin"]
  tab.click("1 broken")
  tab.click(css(`.name[title="/etc/resolv.conf"]`))
  expect tab.texts(css(".verdict > *")) == ["Comes to a dead end", "There's no “run” in /"]
  tab.click(css(`.name[title="/etc"]`))
  expect tab.texts(css(".verdict > *")) == ["Goes straight to the folder", "/etc"]
}

test "the tree counts its links, and can show just those that are in trouble" {
  tab = open_tab("/")
  expect tab.texts(css(".tree-pane .segmented button"))
    == ["All", "27 links", "1 broken", "2 looping"]
  tab.click("2 looping")
  expect tab.texts(css(".tree-pane .name")) == ["/", "usr", "lib", "libGL.so", "libGL.so.1"]
  expect tab.texts(css(".tree-pane .target")) == ["→ libGL.so.1", "→ /lib/libGL.so"]
  expect tab.texts(css(".tree-pane .badge")) == ["loops", "loops"]
}

test "the trail has each piece, and where it gets to" {
  tab = open_tab("/")
  expect tab.texts(css(".trail .piece")).join(" ")
    == "/ bin usr bin aurora .. .. opt aurora current 128.0 aurora-bin"
  expect tab.texts(css(".trail .walk .place")) == [
    "/", "/usr", "/usr/bin", "/usr", "/", "/opt", "/opt/aurora", "/opt/aurora/128.0",
    "/opt/aurora/128.0/aurora-bin",
  ]
  expect tab.texts(css(".trail .lane-2 .piece")) == ["128.0"]
  expect tab.texts(css(".trail .follow .why"))[1]
    == "A relative link, so it's read from /usr/bin, the folder that holds it."
}

test "each hop shows its target, and where that's read from" {
  tab = open_tab("/")
  tab.type("Path", "/opt/aurora/current/libz.so")
  expect tab.texts(css(".trail .hop"))
    == ["current → 128.0", "libz.so → /lib/libz.so.1", "lib → usr/lib", "libz.so.1 → libz.so.1.3"]
  expect tab.texts(css(".trail .follow .why")) == [
    "A relative link, so it's read from /opt/aurora, the folder that holds it.",
    "An absolute link, so it's read from the root.",
    "A relative link, so it's read from /, the folder that holds it.",
    "A relative link, so it's read from /usr/lib, the folder that holds it.",
  ]
}

test "stepping puts a link's target in front of what's left to walk" {
  tab = open_tab("/")
  expect tab.is_disabled("Previous step")
  for _ in 0..3 { tab.click("Next step") }
  expect tab.texts(css(".readout code")) == ["/usr", "bin", "aurora"]
  tab.click("Previous step")
  expect tab.texts(css(".readout code")) == ["/", "usr", "bin", "aurora"]
  expect tab.texts(css("[aria-current=step] .piece")) == ["bin"]
}

test "playing stops at the end, at a step by hand, and at a new path" {
  tab = open_tab("/")
  tab.resize(1280, 700)
  tab.click("Play")
  wait(20s)
  expect tab.is_visible("Step 15 of 15") and tab.is_disabled("Next step")
  expect tab.bounding_box(css("#current-step")).y < 700.0
  tab.click("Play")
  tab.click("Next step")
  wait(3s)
  expect tab.is_visible("Step 2 of 15")
  tab.click("Play")
  tab.click(css(`.name[title="/usr/bin"]`))
  wait(3s)
  expect tab.is_visible("3 steps") and tab.is_visible("Play")
}

test "a link that's crossed twice resolves, and a loop is reported" {
  tab = open_tab("/")
  tab.click("One link, crossed twice")
  expect tab.texts(css(".verdict > *")) == ["Leads, in 2 hops, to the file", "/usr/bin/vim"]
  expect tab.is_visible("The same link again. It's no loop, since the earlier crossing is over.")
  tab.click("A loop")
  expect tab.texts(css(".verdict > *"))
    == ["Goes round in a loop", "/usr/lib/libGL.so leads back to itself"]
  expect tab.texts(css(".trail .stop .piece")) == ["libGL.so"]
}

test "a chain of 40 links resolves, and one of 41 is broken but is no loop" {
  chain = List.filled_by(40, n => "l{n + 2} -> l{n + 1}").join("\n")
  tab = open_listing(["f", "l1 -> f", chain])
  tab.type("Path", "/l40")
  expect tab.texts(css(".verdict > *")) == ["Leads, in 40 hops, to the file", "/f"]
  expect tab.texts(css(".map .note")) == ["36 more hops"]
  tab.type("Path", "/l41")
  expect tab.texts(css(".verdict > *"))
    == ["Crosses too many links", "Linux gives up after 40 links"]
  expect tab.texts(css(".tree-pane .segmented button"))
    == ["All", "41 links", "1 broken", "0 looping"]
}

test "a path can be typed, completed or left blank" {
  tab = open_tab("/")
  tab.type("Path", " /bin/.. ")
  expect tab.texts(css(".verdict h2")) == ["/usr"]
  expect tab.is_visible("Go up from where the link led, not back over it.")
  tab.type("Path", "/bin/ed")
  tab.click(css("[role=option]"))
  expect tab.value("Path") == "/bin/editor" and tab.texts(css(".verdict h2")) == ["/usr/bin/vim"]
  tab.type("Path", "")
  expect tab.is_visible("Type a path, or pick anything in the tree.")
}

test "every link through the centered entry is listed, and can be centered in turn" {
  tab = open_tab("/")
  expect tab.texts(css(".visitors h3, .visitors .count")) == ["Links through /usr/bin/aurora", "4"]
  expect tab.texts(css(".visitors .entry-button")) == [
    "/etc/alternatives/x-www-browser", "/home/ada/Desktop/Browser", "/usr/bin/help-browser",
    "/usr/bin/x-www-browser",
  ]
  tab.click(css(".visitors .entry-button", text: "/usr/bin/help-browser"))
  expect tab.value("Path") == "/usr/bin/help-browser"
  expect tab.is_visible("No other link comes this way.")
  tab.type("Path", "/usr/lib/libz.so.1.3")
  expect tab.texts(css(".visitors .target")) == ["→ /lib/libz.so.1", "→ libz.so.1", "→ libz.so.1.3"]
  expect tab.texts(css(".visitors .visit")) == ["Ends here", "Ends here", "Ends here"]
}

test "the map wires each link to the next one on its way" {
  tab = open_tab("/")
  tab.type("Path", "/usr/bin/editor")
  expect tab.texts(css(".map strong")) == ["editor", "Notes", "editor", "vim"]
  expect tab.texts(css(".map small"))
    == ["in /usr/bin", "in /home/ada/Desktop", "in /etc/alternatives", "in /usr/bin"]

  // Notes is level with the center, which goes up to the alternative, and that down to vim.
  wires = [1, 2, 3].map(n => tab.attribute(css(".board > svg > :nth-child({n})"), "d") else "")
  expect wires
    == ["M80 55 C88 55 88 55 96 55 H100", "M180 55 C188 55 188 23 196 23 H200", "M240 46 V64"]
  expect tab.count(css(".map .dashed")) == 0
  tab.click(css(".map .ending"))
  expect tab.value("Path") == "/usr/bin/vim"
  tab.type("Path", "/bin")
  expect tab.count(css(".map .dashed")) == 1
}

test "the page fits a phone, where the tree is folded away" {
  tab = open_tab("/")
  tab.resize(390, 800)
  expect not tab.overflows_horizontally(css(".stacked")) and not tab.is_visible("27 links")
  tab.click("File tree")
  expect tab.is_visible("27 links")
  tab.click("Try a move")
  tab.click("Bring the browser into /usr")
  tab.click("Trails of /usr/bin/aurora")
  expect not tab.overflows_horizontally(css(".stacked"))
}

test "clicking and typing at random never panics" {
  set_time_limit(2m)
  open_tab("/").run_random_steps(80)
}
