// Page tests of trying and making merges.
import test_tabs { css, open_tab }
import ./page_helpers {
  cards, copy_commands, is_called_safe, open_merge, open_saved, rows, type_merge, type_move,
}

with test_tabs

test "a link to the destination's file is dropped, and a link left behind makes the merge safe" {
  set_time_limit(2m)
  tab = open_merge(
    [
      "bin -> usr/bin", "usr/bin/ip", "usr/sbin/ip -> /bin/ip", "usr/sbin/agetty",
      "usr/sbin/getty -> agetty", "etc/net -> /usr/sbin/ip",
    ],
    "/usr/sbin",
    "/bin",
  )
  expect tab.texts(css(".plan"))
    == ["The folder /usr/sbin would be merged into /usr/bin, and 2 entries would move."]
  expect tab.texts(css(".merged td code")) == ["/usr/sbin", "/usr/bin"]
  expect tab.texts(css(".dropped td")) == ["/usr/sbin/ip link to /bin/ip", "/usr/bin/ip file"]
  expect cards(tab)[..3] == ["Breaks", "/etc/net", "/usr/bin/ip"] and not is_called_safe(tab)

  tab.click("Merge the folders")
  expect tab.texts(css(".plan")) == ["The folder /usr/sbin would become /usr/bin/sbin."]
  expect tab.count(css(".merged, .dropped")) == 0

  tab.click("Merge the folders")
  tab.click("Leave a link behind")
  expect is_called_safe(tab) and tab.count(css(".effect ins")) == 0
  tab.click("Make the merge")
  expect rows(tab) == [
    "bin", "→ usr/bin", "etc", "net", "→ /usr/sbin/ip", "usr", "bin", "agetty", "getty",
    "→ agetty", "ip", "sbin", "→ bin",
  ]
}

test "a merge is one move, which outlasts a reload, is built on, and takes one undo" {
  set_time_limit(2m)
  tab = open_merge(
    ["bin/less", "usr/bin/less -> /bin/less", "bin/rc -> ../etc/rc", "etc/rc", "usr/etc/rc"],
    "/bin",
    "/usr/bin",
  )
  listed = rows(tab)
  tab.click("Leave a link behind")
  expect tab.texts(css(".dropped td")) == ["/usr/bin/less link to /bin/less", "/bin/less file"]
  expect cards(tab) == ["Lands elsewhere", "/bin/rc", "../../etc/rc"]
  expect tab.texts(css(".effect .stages p")) == ["/etc/rc", "/usr/etc/rc", "/etc/rc"]
  tab.click("Merge with 1 repair")

  for _ in 0..2 {
    expect tab.texts(css(".made li > *")) == ["/bin → /usr/bin", "Merge", "1 repair"]
    expect rows(tab) == [
      "bin", "→ usr/bin", "etc", "rc", "usr", "bin", "less", "rc", "→ ../../etc/rc", "etc", "rc",
    ]
    tab.reload()
    tab.click("Moves made (1)")
  }

  type_move(tab, "/bin/less", "/etc")
  tab.click("Make the move")
  expect copy_commands(tab).last() == "mv -T ./usr/bin/less ./etc/less"
  tab.click("Undo the last move")
  tab.click("Undo the last move")
  expect rows(tab) == listed
}

test "a merge can be made without its repairs" {
  set_time_limit(2m)
  tab = open_merge(["a/doc/x", "b/doc/y", "b/doc/see -> x", "p -> a/doc", "q -> b/doc"], "/a", "/b")
  expect tab.texts(css(".merged td code")) == ["/a", "/b", "/a/doc", "/b/doc"]
  expect cards(tab) == ["Breaks", "/p", "b/doc", "Starts working", "/b/doc/see"]
  expect tab.count(css(".dropped")) == 0
  tab.click("Merge without repairs")
  expect tab.texts(css(".made li > *")) == ["/a → /b", "Merge", "1 link left astray"]
  expect rows(tab) == ["b", "doc", "see", "→ x", "x", "y", "p", "→ a/doc", "q", "→ b/doc"]
}

test "either side's link can be dropped for the other's" {
  lines = [
    "opt/v", "etc/vi -> /opt/v", "a/vi -> /etc/vi", "b/vi -> ../a/vi", "a/ed -> /opt/v",
    "b/ed -> ../opt/v",
  ]
  tab = open_merge(lines, "/a", "/b")
  expect tab.texts(css(".dropped td")) == [
    "/a/ed link to /opt/v",
    "/b/ed link to ../opt/v",
    "/b/vi link to ../a/vi",
    "/a/vi link to /etc/vi",
  ]
  expect tab.is_visible("Make the merge") and is_called_safe(tab)
}

test "each conflict is listed, and the merge can be made once they're set aside" {
  set_time_limit(2m)
  lines = ["a/f", "b/f", "a/d/g/", "b/d/g", "a/l -> gone", "b/l -> gone", "a/ok"]
  tab = open_merge(lines, "/a", "/b")
  expect tab.texts(css(".alert")) == ["This merge can't be made, because of 3 conflicts."]
  expect tab.texts(css(".conflicts .side")) == [
    "/a/d/g folder", "/b/d/g file", "/a/f file", "/b/f file", "/a/l link to gone",
    "/b/l link to gone",
  ]

  for path in ["/a/d/g", "/a/f", "/a/l"] {
    expect tab.count(css(".summary")) == 0
    tab.click("Set aside {path}")
    expect tab.value("Move") == path and not tab.is_checked("Merge the folders")
    tab.type("to", "/aside/")
    tab.click("Make the move")
    type_merge(tab, "/a", "/b")
  }

  expect tab.texts(css(".plan"))
    == ["The folder /a would be merged into /b, and 1 entry would move."]
}

test "a long list of conflicts is in pages, in order of path" {
  set_time_limit(2m)
  names = List.filled_by(30, n => n.zero_pad(2))
  lines = names.reversed().flat_map(name => ["u/a/{name}", "{name}"]) + ["u/a/u/"]
  tab = open_merge(lines.map(line => line[..]), "/u/a", "/")
  first_page = tab.texts(css(".conflicts td:first-child code"))
  tab.click("Next page")
  expect first_page + tab.texts(css(".conflicts td:first-child code"))
    == (names + ["u"]).map(name => "/u/a/{name}")
  expect tab.texts(css(".conflicts .side")).last() == "/u folder that holds the source"
}

test "a merge that's refused says why" {
  set_time_limit(2m)
  tab = open_merge(["usr/local/bin/t", "usr/local/local/", "usr/bin/u"], "/usr/local", "/usr")
  expect tab.texts(css(".conflicts .side"))
    == ["/usr/local/local folder", "/usr/local folder, the source itself"]
  into_itself = "A folder can't be merged into itself, or into one that's inside it."
  for (from, to, reason) in [
    ("/usr", "/usr/local", into_itself),
    ("/usr/bin", "/usr/bin", into_itself),
    ("/usr/bin/u", "/usr", "Only a real folder can be merged, and /usr/bin/u is a file."),
    ("/usr/bin", "/new", "That destination can't be reached. There's no “new” in /."),
  ] {
    tab.type("Move", from)
    tab.type("to", to)
    expect tab.texts(css(".alert")) == [reason] and tab.count(css(".summary, .conflicts")) == 0
  }
}

test "a link can't be merged, and a file can't be merged into or replaced" {
  tab = open_merge(["usr/sbin/a", "usr/bin/b", "sbin -> usr/sbin"], "/sbin", "/usr/bin")
  expect tab.texts(css(".alert")) == ["Only a real folder can be merged, and /sbin is a link."]
  type_move(tab, "/usr/sbin", "/usr/bin/b")
  expect tab.texts(css(".alert"))
    == ["That destination can't be reached. /usr/bin/b is a file, and not a folder."]
  tab.click("Merge the folders")
  expect tab.texts(css(".alert"))
    == ["The file /usr/bin/b is in the way, and a move here never replaces or merges anything."]
}

test "a merge isn't called safe if a moved link then climbs out" {
  tab = open_merge(["x", "a/", "b/c/l -> ../../x"], "/b/c", "/a")
  expect cards(tab) == ["May break", "/b/c/l"] and not is_called_safe(tab)
}

test "a merge isn't called safe if it drops a link on the word of a trail that climbs out" {
  tab = open_merge(["x", "a/f -> ../../b/f", "b/f", "a/l -> /x", "b/l -> ../../x"], "/a", "/b")
  expect cards(tab) == ["May break", "/a/f", "May break", "/a/l"] and not is_called_safe(tab)
  expect tab.texts(css(".effect header .hint")) == ["is dropped", "is dropped"]
  expect tab.texts(css(".effect h5")) == ["Before", "Before", "The link that takes its name"]
  expect tab.count(css(".effect .climbs-out")) == 2
  expect tab.texts(css(".details h3"))
    == ["Merged folders", "Dropped links", "Links that it affects"]

  // The same link's card follows the choice, either way.
  tab.click("Merge the folders")
  expect tab.texts(css(".effect header .hint")).first() == "moves to /b/a/f"
  tab.click("Merge the folders")
  expect tab.texts(css(".effect header .hint")) == ["is dropped", "is dropped"]
}

test "an example has a merge, after which the merged folder is still centered" {
  set_time_limit(2m)
  tab = open_tab("/")
  tab.type("Path", "/etc/alternatives")
  tab.click("Try a move")
  tab.click("Merge the alternatives into /bin")
  expect tab.is_checked("Merge the folders")
  expect tab.texts(css(".dropped td:first-child code"))
    == ["/usr/bin/editor", "/usr/bin/x-www-browser"]
  tab.click("Make the merge")
  expect tab.texts(css(".details .hint")) == [
    "Run it as ROOT=path/to/the/tree sh moves.sh. For a listing of the disk's own whole paths, ROOT is /. It needs GNU coreutils, and knows only of the links in the listing. A running system's libraries, such as /lib, must be moved or merged from outside that system.",
  ]
  tab.click("Follow a path")
  expect tab.value("Path") == "/usr/bin"
}

test "a move that was saved before there were merges is still an ordinary one" {
  move = `{"from":"/a","to":"/b","leaves_link":false,"with_repairs":true}`
  tab = open_saved(`{"listing":"a/x\nb/y","moves":[` + move + "]}")
  tab.click("Moves made (1)")
  expect tab.texts(css(".made li > *")) == ["/a → /b/a", "0 repairs"]
}
