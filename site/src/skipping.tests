// Page tests of skipping a repair.
import test_tabs { BrowserTab, css, open_tab }
import ./page_helpers {
  cards, copy_commands, is_called_safe, open_merge, open_move, open_saved, rows, toggle_repair,
  type_move,
}

with test_tabs

const app: List<Str> = [
  "opt/app/run", "opt/app/doc/", "usr/bin/app -> /opt/app/run",
  "usr/share/app -> ../../opt/app/doc", "home/ada/go -> /opt/app/run",
]

// How many boxes are ticked, and how many there are.
fn boxes(tab: BrowserTab) -> (Int, Int) {
  (tab.count(css(".effect input:checked")), tab.count(css(".effect input")))
}

fn buttons(tab: BrowserTab) -> List<Text> { tab.texts(css(".summary button")) }

test "unticking a box skips that repair, and ticking it brings the repair back" {
  set_time_limit(2m)
  tab = open_move(app, "/opt/app", "/usr/lib/app")
  for _ in 0..2 {
    expect cards(tab) == [
      "Breaks", "/home/ada/go", "/usr/lib/app/run", "Breaks", "/usr/bin/app", "/usr/lib/app/run",
      "Breaks", "/usr/share/app", "../lib/app/doc",
    ]
    expect tab.texts(css(".effect label")) == List.filled(3, "Repair this link")
    expect boxes(tab) == (3, 3) and tab.count(css(".skipped, .skips")) == 0
    expect buttons(tab) == ["Move without repairs", "Move with 3 repairs"]

    toggle_repair(tab, "/home/ada/go")
    expect cards(tab)[..4] == ["Breaks", "Left astray", "/home/ada/go", "Breaks"]
    expect tab.texts(css(".skipped")) == ["The repair is skipped. It keeps its target /opt/app/run"]
    expect tab.texts(css(".effect ins")) == ["/usr/lib/app/run", "../lib/app/doc"]
    expect tab.texts(css(".effect .repaired p"))
      == ["There's no “app” in /opt", "/usr/lib/app/run", "/usr/lib/app/doc"]
    expect tab.texts(css(".skips")) == ["Skipping 1 repair leaves 1 link astray."]
    expect boxes(tab) == (2, 3) and buttons(tab) == ["Move without repairs", "Move with 2 repairs"]

    // The box keeps the focus.
    tab.press("space")
  }
}

test "a move with a skipped repair outlasts a reload, is built on, and takes one undo" {
  set_time_limit(2m)
  tab = open_move(app, "/opt/app", "/usr/lib/app")
  listed = rows(tab)
  toggle_repair(tab, "/home/ada/go")
  tab.click("Move with 2 repairs")
  for _ in 0..2 {
    expect rows(tab).join(" ")
      == "home ada go → /opt/app/run opt usr bin app → /usr/lib/app/run lib app doc run share app → ../lib/app/doc"
    expect tab.texts(css(`.name[title="/home/ada/go"] ~ .badge`)) == ["broken"]
    expect tab.texts(css(".made li > *"))
      == ["/opt/app → /usr/lib/app", "2 repairs", "1 link left astray"]
    expect copy_commands(tab) == [
      "vacant ./usr/lib/app",
      "present ./opt/app",
      "linked /opt/app/run ./usr/bin/app",
      "linked ../../opt/app/doc ./usr/share/app",
      "mkdir -p ./usr/lib",
      "mv -T ./opt/app ./usr/lib/app",
      "ln -sfT -- /usr/lib/app/run ./usr/bin/app",
      "ln -sfT -- ../lib/app/doc ./usr/share/app",
    ]
    tab.reload()
    tab.click("Moves made (1)")
  }

  type_move(tab, "/usr/lib/app", "/opt/app")
  expect cards(tab) == [
    "Breaks", "/usr/bin/app", "/opt/app/run", "Breaks", "/usr/share/app", "../../opt/app/doc",
    "Starts working", "/home/ada/go",
  ]
  expect boxes(tab) == (2, 2) and tab.count(css(".fate-revived input")) == 0

  tab.click("Moves made (1)")
  tab.click("Undo the last move")
  expect rows(tab) == listed
}

test "with every repair skipped, a move can only be made without repairs, and isn't safe" {
  set_time_limit(2m)
  tab = open_move(app, "/opt/app", "/usr/lib/app")
  for link in ["/home/ada/go", "/usr/bin/app", "/usr/share/app"] { toggle_repair(tab, link) }
  expect buttons(tab) == ["Move without repairs"] and not is_called_safe(tab)
  tab.type("to", "/srv/app")
  expect boxes(tab) == (3, 3)
}

test "the button for no repairs makes none, whatever is ticked" {
  tab = open_move(app, "/opt/app", "/usr/lib/app")
  toggle_repair(tab, "/home/ada/go")
  tab.click("Move without repairs")
  expect tab.texts(css(".made .badge")) == ["3 links left astray"] and tab.is_visible("3 broken")
}

test "a merge can skip a repair" {
  set_time_limit(2m)
  tab = open_move(
    [
      "bin/less",
      "bin/rc -> ../etc/rc",
      "usr/bin/",
      "etc/rc",
      "usr/etc/rc",
      "etc/pager -> /bin/less",
    ],
    "/bin",
    "/usr/bin",
  )
  tab.click("Merge the folders")
  toggle_repair(tab, "/bin/rc")
  expect cards(tab)
    == ["Lands elsewhere", "Left astray", "/bin/rc", "Breaks", "/etc/pager", "/usr/bin/less"]
  tab.click("Merge with 1 repair")
  expect rows(tab).join(" ") == "etc pager → /usr/bin/less rc usr bin less rc → ../etc/rc etc rc"
  expect tab.texts(css(".made .badge")) == ["Merge", "1 repair", "1 link left astray"]
  tab.click(css(`.name[title="/usr/bin/rc"]`))
  expect tab.texts(css(".verdict h2")) == ["/usr/etc/rc"]
}

test "a merge's repair goes round a skipped link, and a link that may break isn't counted" {
  set_time_limit(2m)
  lines = [
    "a/2.0/run",
    "a/current -> ../a/2.0",
    "a/dict -> ../a/words",
    "b/",
    "bin/app -> ../a/current/run",
  ]
  tab = open_merge(lines, "/a", "/b")
  expect cards(tab) == [
    "Breaks", "/a/current", "2.0", "Breaks", "/bin/app", "../b/current/run", "May break", "/a/dict",
  ]
  expect boxes(tab) == (2, 2) and tab.count(css(".fate-may_break input")) == 0
  expect tab.texts(css(".fate-may_break .repair strong")) == ["Check by hand"]

  toggle_repair(tab, "/a/current")
  expect tab.texts(css(".effect ins")) == ["../b/2.0/run"]
  tab.click("Merge with 1 repair")
  expect tab.texts(css(".made .badge")) == ["Merge", "1 repair", "1 link left astray"]
}

test "any change to the move or to the tree ticks every box, and nothing else does" {
  set_time_limit(2m)
  tab = open_move(["a/f", "b/", "c", "l -> a/f", "a/up -> ../c", "u/v/"], "/b", "/e")
  tab.click("Make the move")
  type_move(tab, "/a", "/u/v")
  for change in ["from", "to", "Leave a link behind", "Merge the folders", "undo"] {
    toggle_repair(tab, "/a/up")
    tab.click(css(`.name[title="/a"]`))
    tab.click("Follow a path")
    tab.click("Try a move")
    expect boxes(tab) == (1, 2)

    // Each change is taken back, which mustn't bring back what was skipped.
    match change {
      "from" => for path in ["/a/", "/a"] { tab.type("Move", path) }
      "to" => for path in ["/u", "/u/v"] { tab.type("to", path) }
      "undo" => for label in ["Moves made (1)", "Undo the last move", "Try a move"] {
        tab.click(label)
      }
      else => for _ in 0..2 { tab.click(change) }
    }

    expect boxes(tab) == (2, 2)
  }
}

test "starting a move or loading a listing ticks every box" {
  set_time_limit(2m)
  tab = open_tab("/")
  tab.click("Try a move")
  tab.click("Bring the browser into /usr")
  toggle_repair(tab, "/usr/bin/aurora")
  expect tab.texts(css(".skips")) == ["Skipping 1 repair leaves 5 links astray."]
  tab.click("Bring the browser into /usr")
  expect boxes(tab) == (4, 4)

  toggle_repair(tab, "/usr/bin/aurora")
  for label in ["Paste a listing", "The current listing", "Explore it"] { tab.click(label) }
  type_move(tab, "/opt/aurora", "/usr/lib")
  expect boxes(tab) == (4, 4)
}

test "a card names the repairs on its trail with the ticked ones, and the counts are the move's" {
  tab = open_move(["d/l -> ../f", "f", "top -> d/l", "way -> top"], "/d", "/x/y")
  toggle_repair(tab, "/d/l")
  expect tab.texts(css(".effect .needs")) == ["It goes by way of the repair to /top."]
  expect tab.texts(css(".effect .repaired p")) == ["There's no “f” in /x", "/f", "/f"]
  expect tab.count(css(".effect .astray")) == 1
  expect tab.texts(css(".skips")) == ["Skipping 1 repair leaves 1 link astray."]
  tab.click("Move with 1 repair")
  expect tab.texts(css(".made .badge")) == ["1 repair", "1 link left astray"]
}

test "a link that only the other repairs harm keeps its label if it's skipped, and is counted" {
  // The move leaves `l` at /f, by way of `in` landing elsewhere.
  lines = [
    "a/d/in -> ../x", "a/d/l -> ../y/on", "a/x/", "a/y/on -> /f", "b/x/on -> /f",
    "b/y/on -> ../d/in/on", "f",
  ]
  tab = open_move(lines, "/a/d", "/b")
  toggle_repair(tab, "/a/d/l")
  expect cards(tab)[..6]
    == ["Lands elsewhere", "/a/d/in", "../../a/x", "Unharmed", "Left astray", "/a/d/l"]
  tab.click("Move with 1 repair")
  expect tab.texts(css(".made .badge")) == ["1 repair", "1 link left astray"]
}

test "a move that was saved before repairs could be skipped makes them all" {
  move = `{"from":"/a","to":"/b","leaves_link":false,"with_repairs":true,"is_merge":false}`
  tab = open_saved(`{"listing":"a\nl -> a","moves":[` + move + "]}")
  tab.click("Moves made (1)")
  expect tab.texts(css(".made li > *")) == ["/a → /b", "1 repair"]
    and rows(tab).join(" ") == "b l → b"
}

test "a ticked repair goes round a skipped link, and its card shows the target that's made" {
  set_time_limit(2m)
  lines = [
    "opt/app/2.0/run",
    "opt/app/current -> /opt/app/2.0",
    "usr/bin/app -> /opt/app/current/run",
  ]
  tab = open_move(lines, "/opt/app", "/usr/lib/app")
  for _ in 0..2 {
    expect tab.texts(css(".effect ins")) == ["/usr/lib/app/2.0", "/usr/lib/app/current/run"]
    expect tab.texts(css(".effect .needs")) == ["It also needs the repair to /opt/app/current."]
    toggle_repair(tab, "/opt/app/current")
    expect tab.count(css(".effect .needs")) == 0
    expect cards(tab) == [
      "Breaks", "Left astray", "/opt/app/current", "Breaks", "/usr/bin/app", "/usr/lib/app/2.0/run",
    ]
    toggle_repair(tab, "/opt/app/current")
  }

  toggle_repair(tab, "/opt/app/current")
  tab.click("Move with 1 repair")
  for _ in 0..2 {
    expect rows(tab).join(" ")
      == "opt usr bin app → /usr/lib/app/2.0/run lib app 2.0 run current → /opt/app/2.0"
    expect tab.texts(css(".made .badge")) == ["1 repair", "1 link left astray"]
    expect copy_commands(tab).last() == "ln -sfT -- /usr/lib/app/2.0/run ./usr/bin/app"
    tab.reload()
    tab.click("Moves made (1)")
  }
}

const two_rcs: List<Str> = [
  "bin/rc -> ../etc/rc", "sbin/start -> /bin/rc", "home/go -> /usr/rc", "usr/rc -> /opt/x", "opt/x",
  "etc/rc", "usr/etc/rc",
]

test "a ticked repair doesn't follow a skipped link to another file" {
  tab = open_move(two_rcs, "/bin", "/usr/bin")
  toggle_repair(tab, "/bin/rc")
  expect cards(tab)
    == ["Lands elsewhere", "Left astray", "/bin/rc", "Breaks", "/sbin/start", "/etc/rc"]
  expect tab.texts(css(".skips")) == ["Skipping 1 repair leaves 1 link astray."]
}

test "a link that has no box gains none, and is reported if it's left astray" {
  tab = open_move(two_rcs, "/opt", "/srv")
  toggle_repair(tab, "/usr/rc")
  expect boxes(tab) == (0, 1)
  expect cards(tab) == ["Breaks", "Left astray", "/usr/rc", "Breaks", "Left astray", "/home/go"]
  expect tab.texts(css(".effect .needs")) == ["It goes by way of the repair to /usr/rc (skipped)."]
  expect tab.texts(css(".skips")) == ["Skipping 1 repair leaves 2 links astray."]
}
