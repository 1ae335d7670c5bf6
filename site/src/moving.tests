// Page tests of trying and making moves.
import shlex { quote }
import test_tabs { css, open_tab }
import ./helpers { lines_of, tangled_tree }
import ./page_helpers {
  cards, copy_commands, copy_script, is_called_safe, open_listing, open_move, type_move,
}
import ./resolver

with test_tabs

test "the example in README.md goes as it's shown" {
  tab = open_listing([
    "opt/app/2.0/run",
    "opt/app/current -> 2.0",
    "opt/app/conf -> ../etc/app",
    "opt/etc/app",
    "usr/etc/app",
    "usr/bin/app -> ../../opt/app/current/run",
  ])
  tab.type("Path", "/usr/bin/app")
  expect tab.texts(css(".verdict > *")) == ["Leads, in 2 hops, to the file", "/opt/app/2.0/run"]

  type_move(tab, "/opt/app", "/usr/app")
  tab.click(css(".unharmed summary"))
  expect cards(tab) == [
    "Lands elsewhere", "/opt/app/conf", "../../opt/etc/app", "Breaks", "/usr/bin/app",
    "../app/current/run", "Unharmed", "/opt/app/current",
  ]
  expect tab.texts(css(".effect.fate-redirected .after p")) == ["/usr/etc/app"]

  tab.click("Move with 2 repairs")
  expect copy_commands(tab) == [
    "vacant ./usr/app",
    "present ./opt/app",
    "linked ../etc/app ./opt/app/conf",
    "linked ../../opt/app/current/run ./usr/bin/app",
    "mv -T ./opt/app ./usr/app",
    "ln -sfT -- ../../opt/etc/app ./usr/app/conf",
    "ln -sfT -- ../app/current/run ./usr/bin/app",
  ]
}

test "a move shows which links break or land elsewhere, and their new targets" {
  tab = open_tab("/")
  tab.click("Try a move")
  tab.click("Bring the browser into /usr")
  expect tab.texts(css(".plan")) == ["The folder /opt/aurora would become /usr/lib/aurora."]
  expect tab.texts(css(".tally dd")) == ["7", "1", "0", "2"]
  expect tab.texts(css(".effect ins")) == [
    "../../../../opt/openssl/libssl.so", "../../../share/hunspell",
    "../lib/aurora/current/aurora-bin", "/usr/lib/aurora/current/icon.png",
  ]
  expect tab.texts(css(".effect.fate-redirected header code"))
    == ["/opt/aurora/128.0/libssl.so", "/usr/lib/aurora/128.0/libssl.so"]
  expect tab.texts(css(".effect.fate-redirected .stages p"))
    == ["/opt/openssl/libssl.so.1.1", "/usr/lib/openssl/libssl.so.3", "/opt/openssl/libssl.so.1.1"]
  expect tab.texts(css(".effect .needs"))
    == List.filled(4, "It goes by way of the repair to /usr/bin/aurora.")

  tab.click("Trails of /usr/bin/aurora")
  expect tab.texts(css(".after .trail .stop .why")) == ["There's no “aurora” in /opt"]
  expect tab.texts(css(".repaired .trail li:last-child .place"))
    == ["/usr/lib/aurora/128.0/aurora-bin"]
}

test "a link left behind saves the links that come in, but not those that go out" {
  tab = open_tab("/")
  tab.click("Try a move")
  tab.click("Bring the browser into /usr")
  tab.click("Leave a link behind")
  expect tab.texts(css(".tally dd")) == ["1", "1", "0", "8"]
  expect tab.texts(css(".effect.fate-breaks h4")) == ["/opt/aurora/128.0/dictionaries"]
}

test "a repair says so when it needs another" {
  tab = open_tab("/")
  type_move(tab, "/usr/lib/libz.so.1", "/opt/z/")
  expect tab.texts(css(".plan"))
    == ["The link /usr/lib/libz.so.1 would become /opt/z/libz.so.1, in a new folder."]
  expect tab.texts(css(".effect ins"))
    == ["/opt/z/libz.so.1", "../../opt/z/libz.so.1", "../../usr/lib/libz.so.1.3"]
  expect tab.texts(css(".effect .needs"))
    == List.filled(2, "It also needs the repair to /usr/lib/libz.so.1.")
}

test "a move that's half written or impossible gets a sentence, and no preview" {
  tab = open_tab("/")
  tab.click("Try a move")
  tab.type("Move", "/usr")
  expect tab.count(css(".empty")) == 1
  tab.type("to", "/bin")
  expect tab.texts(css(".alert")) == ["A folder can't be moved into itself."]
  tab.type("Move", "/usr/nope")
  expect tab.texts(css(".alert")) == ["There's nothing there to move. There's no “nope” in /usr."]
  expect tab.count(css(".tally")) == 0
}

test "a move with its repairs leaves each link at the same file, and gives a script" {
  set_time_limit(2m)
  tab = open_tab("/")
  tab.type("Path", "/opt/aurora/128.0/libssl.so")
  tab.click("Try a move")
  tab.click("Bring the browser into /usr")
  tab.double_click("Move with 4 repairs")
  expect tab.texts(css(".made li > *")) == ["/opt/aurora → /usr/lib/aurora", "4 repairs"]
  expect copy_commands(tab) == [
    "vacant ./usr/lib/aurora",
    "present ./opt/aurora",
    "linked ../../opt/aurora/current/aurora-bin ./usr/bin/aurora",
    "linked ../../../usr/share/hunspell ./opt/aurora/128.0/dictionaries",
    "linked ../../openssl/libssl.so ./opt/aurora/128.0/libssl.so",
    "linked /opt/aurora/current/icon.png ./usr/share/pixmaps/aurora.png",
    "mv -T ./opt/aurora ./usr/lib/aurora",
    "ln -sfT -- ../lib/aurora/current/aurora-bin ./usr/bin/aurora",
    "ln -sfT -- ../../../share/hunspell ./usr/lib/aurora/128.0/dictionaries",
    "ln -sfT -- ../../../../opt/openssl/libssl.so ./usr/lib/aurora/128.0/libssl.so",
    "ln -sfT -- /usr/lib/aurora/current/icon.png ./usr/share/pixmaps/aurora.png",
  ]

  tab.click("Follow a path")
  expect tab.value("Path") == "/usr/lib/aurora/128.0/libssl.so"
  expect tab.texts(css(".verdict h2")) == ["/opt/openssl/libssl.so.1.1"]
  expect tab.is_visible("1 broken")
}

test "moves build on each other, outlast a reload, and are undone one at a time" {
  set_time_limit(2m)
  tab = open_tab("/")
  tab.click("Try a move")
  tab.click("Bring the browser into /usr")
  tab.click("Move without repairs")
  expect tab.is_visible("8 broken")
  tab.click("Try a move")
  tab.click("Promote /var/run")
  expect tab.texts(css(".tally dd")) == ["1", "0", "1", "0"]
  tab.click("Move with 1 repair")

  tab.reload()
  tab.click("Moves made (2)")
  expect tab.texts(css(".made .badge")) == ["8 links left astray", "1 repair"]
  expect tab.is_visible("7 broken")
  tab.click("Undo the last move")
  expect tab.is_visible("8 broken")
  tab.click("Undo the last move")
  expect tab.is_visible("1 broken") and not tab.is_visible("Undo the last move")
}

test "two tabs don't disturb each other, and a reload brings back the latest work" {
  set_time_limit(2m)
  (first, second) = (open_tab("/"), open_tab("/"))
  first.click("Try a move")
  first.click("Bring the browser into /usr")
  second.click("Try a move")
  second.click("Promote /var/run")
  first.click("Move without repairs")
  second.click("Move with 1 repair")
  expect first.is_visible("8 broken") and second.is_visible("0 broken")
  first.reload()
  expect first.is_visible("0 broken")
}

test "dragging a row into a folder tries that move, and marks the links that it harms" {
  tab = open_tab("/")
  tab.resize(1400, 2200)
  tab.drag(css(`.name[title="/var/run"]`), css(`.name[title="/usr/share/zoneinfo"]`))
  expect tab.texts(css(".plan")) == ["The folder /var/run would become /usr/share/zoneinfo/run."]
  expect tab.texts(css(`.name[title="/var/shm"] ~ .badge`)) == ["Breaks"]
  expect tab.is_visible("Moves made") and tab.is_visible("1 broken")
  tab.click("Follow a path")
  expect tab.count(css(`.name[title="/var/shm"] ~ .badge`)) == 0
}

test "what to move can be the centered entry, or be picked in the tree" {
  tab = open_tab("/")
  tab.click("Move it…")
  expect tab.value("Move") == "/usr/bin/aurora"
  tab.click(css(`.name[title="/usr/bin/x-www-browser"]`))
  tab.type("to", "/opt")
  expect tab.texts(css(".tally dd")) == ["0", "0", "0", "1"]
  tab.click("Make the move")
  expect tab.texts(css(".made code")) == ["/usr/bin/x-www-browser → /opt/x-www-browser"]
}

test "a move that leaves a link and skips the repairs does just that, and so does its script" {
  tab = open_tab("/")
  tab.click("Try a move")
  tab.click("Bring the browser into /usr")
  tab.click("Leave a link behind")
  expect tab.texts(css(".effect del")) == ["../../openssl/libssl.so", "../../../usr/share/hunspell"]
  tab.click("Move without repairs")
  expect tab.is_visible("28 links") and tab.is_visible("2 links left astray")
  expect copy_commands(tab)[3..] == ["ln -sfT -- ../usr/lib/aurora ./opt/aurora"]
}

test "a source is refused if it's a link with a slash after it, or ends in a dot or two" {
  set_time_limit(2m)
  tab = open_tab("/")
  tab.click("Try a move")
  tab.type("to", "/opt")
  dots = "A path that ends in “.” or “..” can't be moved."
  for (from, answer) in [
    (
      "/bin/",
      "A link can't be moved with a slash after it. Write /bin for the link, or /usr/bin for the folder that it leads to.",
    ),
    ("/bin/vi/", "A link can't be moved with a slash after it. Write /usr/bin/vi for the link."),
    ("/usr/bin/.", dots),
    ("/usr/bin/..", dots),
    ("/bin", "The link /bin would become /opt/bin."),
    ("/usr/bin/", "The folder /usr/bin would become /opt/bin."),
    ("/bin/vim", "The file /usr/bin/vim would become /opt/vim."),
  ] {
    tab.type("Move", from)
    expect tab.texts(css(".plan, .alert.warning")) == [answer]
  }

  selected = css(".tree-pane [aria-selected=true] .name")
  expect tab.texts(selected) == ["vim"]
  tab.type("Move", "/bin/")
  expect tab.texts(selected) == []
}

test "a card names each repair that it needs, however deep, and no other" {
  tab = open_move(
    [
      "d/in -> ../lib",
      "d/other -> ../lib",
      "d/z",
      "lib/z -> ../d/z",
      "top -> d/in/z",
      "way -> top",
    ],
    "/d",
    "/x/y",
  )
  expect tab.texts(css(".effect .needs")) == [
    "It also needs the repair to /d/in and /lib/z.",
    "It goes by way of the repair to /top and /d/in and /lib/z.",
  ]
}

test "the move that's made is the one that was previewed, however it's spelled" {
  set_time_limit(2m)
  tab = open_listing(["d/run", "d/run*", "d/sub/", "to -> d", "one -> d/run", "two -> to/run*"])
  for (from, to, source, place, targets) in [
    ("  to/run*  ", " /to/sub ", "/d/run*", "/d/sub/run*", "to/sub/run*"),
    ("/to/sub/../run", "to/sub/./new/", "/d/run", "/d/sub/new/run", "d/sub/new/run"),
    ("/to//sub/", "/to/..", "/d/sub", "/sub", "sub/new/run sub/run*"),
    ("/to", "/to/", "/to", "/d/to", "."),
  ] {
    type_move(tab, from, to)
    expect tab.texts(css(".plan code")) == [source, place]
    expect tab.texts(css(".effect ins")).join(" ") == targets
    tab.click(css(".summary .primary"))
    expect tab.texts(css(".made code")).last() == "{source} → {place}"

    script = copy_script(tab)
    (_, some(repairs)) = script.cut_text("mv -T {quote(".{source}")} {quote(".{place}")}\n")
      else panic("the script doesn't have the move")
    written = repairs.lines().map(line => line.words().list()[3].replace("'", ""))
    expect written.join(" ") == targets
  }
}

test "a space beside a typed path is dropped, unless it's part of a name" {
  lines = [
    "-rw-r--r-- 1 root root 0 Jan  8 07:05 a",
    "-rw-r--r-- 1 root root 0 Jan  8 07:05 'a '",
    "lrwxrwxrwx 1 root root 2 Jan  8 07:05 l -> 'a '",
  ]
  tab = open_move(lines, "/a ", "/b")
  expect cards(tab) == ["Breaks", "/l", "b"] and not is_called_safe(tab)
  tab.type("Move", " /a")
  expect cards(tab) == [] and is_called_safe(tab)
}

test "a move isn't called safe if it changes where a link to something unlisted looks" {
  tab = open_move(
    ["usr/lib/app/dict -> ../../share/hunspell", "usr/lib/app/sh -> /bin/sh"],
    "/usr/lib/app",
    "/opt/app",
  )
  expect not is_called_safe(tab)
  expect tab.texts(css(".tally dd")) == ["0", "0", "1", "0", "0"]
  expect cards(tab) == ["May break", "/usr/lib/app/dict"]
  expect tab.texts(css(".effect .stages p"))
    == ["There's no “share” in /usr", "There's no “share” in /"]
  expect tab.texts(css(".effect .repair strong")) == ["Check by hand"]

  tab.type("to", "/usr/share/app")
  expect is_called_safe(tab) and tab.count(css(".effect")) == 0
}

test "a move isn't called safe if it moves a link that climbs out" {
  tab = open_move(["./yaml2obj -> ../lib/llvm-14/bin/yaml2obj"], "/yaml2obj", "/llvm/")
  expect not is_called_safe(tab)
  expect tab.texts(css(".tally dd")) == ["0", "0", "1", "0", "0"]
  expect cards(tab) == ["May break", "/yaml2obj"]
  expect tab.texts(css(".tree-pane .badge")) == ["May break"]
  expect tab.texts(css(".effect .repair > *")) == [
    "Check by hand",
    "Its trail climbs above the top of the listing, before the move or after it. Unless that top is the real root, this card may be wrong, and so may any repair.",
  ]
}

test "a link may break if it only climbs out after the move" {
  tab = open_move(["lib/x", "bin/l -> ../lib/x"], "/bin/l", "/l")
  expect cards(tab) == ["May break", "/bin/l"]
  expect tab.count(css(".effect .climbs-out")) == 1 and not is_called_safe(tab)
}

test "a link that breaks and climbs out keeps its label and its repair, and gets a warning" {
  tab = open_move(["lib/", "shared -> ../lib"], "/lib", "/lib64")
  expect cards(tab) == ["Breaks", "/shared", "lib64"]
  expect tab.count(css(".effect .climbs-out")) == 1
}

test "a card gives both reasons if its link climbs out and would look for something else" {
  tab = open_move(["far -> ../x"], "/far", "/a/b/")
  expect tab.texts(css(".effect .badge")) == ["May break"]
  expect tab.texts(css(".effect .repair strong")) == ["Check by hand", "Check by hand"]
  expect tab.count(css(".effect .climbs-out")) == 1
}

test "a move is safe if it doesn't touch the link that climbs out" {
  tab = open_move(["a", "far -> ../x"], "/a", "/b")
  expect is_called_safe(tab) and tab.count(css(".effect")) == 0
}

test "a move in a folder that's listed by its whole path gets no warning" {
  lines = ["/opt/app/lib/x", "/opt/app/bin/l -> ../lib/x"]
  tab = open_move(lines, "/opt/app/bin/l", "/opt/app/l")
  expect cards(tab) == ["Breaks", "/opt/app/bin/l", "lib/x"]
  expect tab.count(css(".climbs-out")) == 0
}

test "the page and the copied script both say to run it once" {
  set_time_limit(2m)
  tab = open_listing(["a", "b"])
  for (from, to) in [("/a", "/t"), ("/b", "/a"), ("/t", "/b")] {
    type_move(tab, from, to)
    tab.click("Make the move")
  }

  advice = "Run this script only once. A second run can undo or repeat its moves."
  expect tab.texts(css(".once")) == [advice]
  expect copy_script(tab).starts_with("#!/bin/sh\n# {advice}\n")
}

test "a link that starts working is to be checked, unless it looks where it always did" {
  tab = open_move(["srv/app/dict -> ../share/words", "usr/share/words"], "/srv/app", "/usr/app")
  expect cards(tab) == ["Starts working", "/srv/app/dict"]
  expect tab.count(css(".effect input")) == 0
  expect tab.texts(css(".effect .repair > *")) == [
    "Check by hand",
    "It used to look for share in /srv. That isn't listed, and it would now look somewhere else. If the real disk has that, this link may need a repair.",
  ]

  type_move(tab, "/usr/share", "/srv/share")
  expect cards(tab) == ["Starts working", "/srv/app/dict"]
  expect tab.count(css(".effect .repair")) == 0
}

const safe = "is safe for the links in the listing: none breaks or lands elsewhere."

test "a move that's called safe says how many links lead to something unlisted" {
  (listing, doubt) = each(
    ("usr/bin/vim", ""),
    (
      "usr/bin/vim\nusr/bin/editor -> /etc/alternatives/editor",
      " But the page can't vouch for 1 link that leads to something unlisted.",
    ),
  )
  tab = open_move([listing], "/usr/bin/vim", "/usr/bin/vim.basic")
  expect tab.count(css(".effect")) == 0
  expect tab.texts(css(".alert.success")) == ["This move {safe}{doubt}"]
}

test "a safe move or merge counts each trail that stops at an unlisted name, and no other" {
  set_time_limit(2m)
  tree = tangled_tree(each(1, 2, 3))
  count = tree.links().count(link => resolver.resolve_link(tree, link).outcome is :missing(_, _))
  others = ["here/", "there/", "file", "loop -> loop", "odd -> file/", "out -> gone", "via -> out"]
  tab = open_move(others[..] + lines_of(tree).map(line => line[..]), "/here", "/there")
  doubt = "But the page can't vouch for {count + 2} links that lead to something unlisted."
  expect tab.texts(css(".alert.success")) == ["This move {safe} {doubt}"]
  tab.click("Merge the folders")
  expect tab.texts(css(".alert.success")) == ["This merge {safe} {doubt}"]
}
