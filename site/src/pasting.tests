// Page tests of bringing a listing of one's own.
import test_tabs { css, open_tab, wait }
import ./page_helpers { cards, copy_commands, explore, open_dialog, open_listing, type_move }

with test_tabs

test "a pasted listing is counted, opens at its longest chain, and outlasts a reload" {
  tab = open_tab("/")
  tab.click("2 looping")
  tab.click("Paste a listing")
  expect tab.is_disabled("Explore it")
  tab.type("Listing", "d/a -> b\nd/b -> ../f\nz -> f\nf\ng\nbad ->")
  expect tab.texts(css(".found")) == ["1 folder, 2 files and 3 links"]
  expect tab.texts(css(".problems p")) == ["Line 6: This link has no target."]
  tab.click("Explore it")
  expect tab.texts(css(".tree-pane .name")) == ["/", "d", "a", "b", "f", "g", "z"]
  expect tab.value("Path") == "/d/a" and tab.count(css(".ideas")) == 0
  tab.reload()
  expect tab.texts(css(".verdict > *")) == ["Leads, in 2 hops, to the file", "/f"]
}

test "closing the dialog changes nothing, and keeps what was typed" {
  tab = open_tab("/")
  tab.click("Paste a listing")
  tab.type("Listing", "a -> b")
  tab.click("Cancel")
  expect tab.is_visible("27 links")
  tab.click("Paste a listing")
  expect tab.value("Listing") == "a -> b" and not tab.is_visible("Tangles and traps")
}

test "a new listing warns that it clears the moves, and does" {
  tab = open_tab("/")
  tab.click("Try a move")
  tab.click("Rename a library")
  tab.click("Move with 1 repair")
  tab.click("Try a move")
  tab.type("Move", "/opt")
  tab.click("Paste a listing")
  expect tab.is_visible("A new listing clears the 1 move that you've made.")
  tab.click("Tangles and traps")
  tab.click("Explore it")
  expect tab.texts(css(".verdict h2")) == ["/attic/note"] and tab.is_visible("Moves made")
  tab.click("Try a move")
  expect tab.value("Move") == ""
}

test "a listing that the browser can't save can still be explored" {
  tab = open_tab("/")
  tab.set_storage_full(true)
  explore(tab, ["only/files"])
  expect tab.is_visible("0 links") and tab.value("Path") == "/"
}

test "a half-played trail starts over with a new listing, even at the same path" {
  tab = open_tab("/")
  tab.click("Play")
  wait(8s)
  explore(tab, ["bin/aurora -> ."])
  expect tab.value("Path") == "/bin/aurora" and tab.is_visible("5 steps")
}

test "in a larger listing, every link can still be reached" {
  set_time_limit(2m)
  tab = open_listing([List.filled_by(1200, n => "p{n}/doc -> ../doc").join("\n"), "doc"])
  tab.type("Path", "/doc")
  expect tab.texts(css(".visitors .count")) == ["1,200"]
  expect tab.has_text(css(".map figcaption"), "The list below has 1,195 more links.")
  tab.type("Search these links", "p777")
  wait(1s)
  expect tab.texts(css(".visitors .entry-button")) == ["/p777/doc"]

  tab.click("Move it…")
  tab.type("to", "/manual")
  expect tab.texts(css(".tally dd")) == ["1,200", "0", "0", "0"]
  tab.click("Show more (1,160 left)")
  expect tab.count(css(".effect")) == 80
}

test "a filter opens the folders of a large tree, to show what it found" {
  files = List.filled_by(200, n => "d/{n}").join("\n")
  tab = open_listing([files, "a -> b", "b -> d", "d/bad -> x"])
  expect tab.texts(css(".tree-pane .name")) == ["/", "a", "b", "d"]
  tab.click("1 broken")
  expect tab.texts(css(".tree-pane .name")) == ["/", "d", "bad"]
}

test "a listing from ls -F gets a repair that reaches the real file" {
  lines = [
    "./opt/app:",
    "drwxr-xr-x 2 root root 4096 Jan  8 07:50 ./",
    "drwxr-xr-x 3 root root 4096 Jan  8 07:50 ../",
    "-rwxr-xr-x 1 root root    0 Jan  8 07:50 run*",
    "",
    "./usr/bin:",
    "lrwxrwxrwx 1 root root 17 Jan  8 07:50 app -> ../../opt/app/run*",
    "lrwxrwxrwx 1 root root  3 Jan  8 07:50 start -> app*",
  ]
  tab = open_dialog(lines)
  expect tab.texts(css(".found")) == ["4 folders, 1 file and 2 links"]
  expect tab.texts(css(".listing .alert")) == []
  tab.click("Explore it")
  expect tab.value("Path") == "/usr/bin/start"
  expect tab.texts(css(".verdict > *")) == ["Leads, in 2 hops, to the file", "/opt/app/run"]

  type_move(tab, "/opt/app", "/usr/lib/app")
  expect tab.texts(css(".tally dd")) == ["2", "0", "0", "0"]
  expect tab.texts(css(".effect ins")) == ["../lib/app/run"]
  tab.click("Move with 1 repair")
  expect copy_commands(tab).last() == "ln -sfT -- ../lib/app/run ./usr/bin/app"
}

test "a listing from tree -F has its empty folders, and no marks in its names" {
  tab = open_dialog(["./", "├── lib/", "├── lib64 -> lib/", "├── z -> z.so*", "└── z.so*"])
  expect tab.texts(css(".listing .alert")) == []
  tab.click("Explore it")
  tab.type("Path", "/lib64")
  expect tab.texts(css(".verdict > *")) == ["Leads, in 1 hop, to the folder", "/lib"]
  tab.type("Path", "/z")
  expect tab.texts(css(".verdict > *")) == ["Leads, in 1 hop, to the file", "/z.so"]

  type_move(tab, "/z.so", "/lib")
  expect tab.texts(css(".effect.fate-breaks h4")) == ["/z"]
  expect tab.texts(css(".effect ins")) == ["lib/z.so"]
}

test "a listing from plain tree gets a note on empty folders, and can still be explored" {
  tab = open_dialog([".", "├── lib", "├── lib64 -> lib/", "└── z.so"])
  expect tab.texts(css(".listing .alert")) == [
    "Empty folders will be taken for files, since plain tree draws them alike. A listing from tree -F avoids that.",
  ]
  tab.click("Explore it")
  tab.type("Path", "/lib")
  expect tab.texts(css(".verdict > *")) == ["Goes straight to the file", "/lib"]
}

test "the dialog counts the links that climb out, and the listing can still be explored" {
  tab = open_tab("/")
  tab.click("Paste a listing")
  for text in [
    "./yaml2obj -> ../lib/llvm-14/bin/yaml2obj",
    "a\nfar -> ../x",
    "d/near -> ..\nfar -> ../..",
  ] {
    tab.type("Listing", text)
    expect tab.texts(css(".listing .alert")) == [
      "1 link climbs above the top of this listing. The answers for it hold only if that top is the real root. List a folder by its whole path, as find /opt/app … does.",
    ]
    expect not tab.is_disabled("Explore it")
  }
}

const trail_warning =
  "It climbs above the top of the listing, so this holds only if that's the real root."

test "a link that climbs out ends inside the listing, with a warning" {
  tab = open_dialog(["lib/", "shared -> ../lib"])
  tab.click("Explore it")
  tab.type("Path", "/shared")
  expect tab.texts(css(".verdict > *")) == ["Leads, in 1 hop, to the folder", "/lib", trail_warning]
  expect tab.texts(css(".trail .walk .why"))
    == ["Start at the root.", "The root is its own parent.", "Go in."]
}

test "a trail climbs out in its own text, or in the target of any link that it follows" {
  tab = open_dialog(["x", "up -> ..", "via -> up/x"])
  expect tab.texts(css(".listing .alert")) == [
    "2 links climb above the top of this listing. The answers for them hold only if that top is the real root. List a folder by its whole path, as find /opt/app … does.",
  ]
  tab.click("Explore it")
  for path in ["/via", "/../x"] {
    tab.type("Path", path)
    expect tab.texts(css(".verdict > *"))[1..] == ["/x", trail_warning]
  }

  tab.type("Path", "/../y")
  expect tab.texts(css(".verdict > *"))[1..] == ["There's no “y” in /", trail_warning]
  tab.type("Path", "/x")
  expect tab.texts(css(".verdict > *"))[1..] == ["/x"]
}

test "a link that goes no higher than the top gets no warning" {
  top = each("", "/opt/app")
  tab = open_dialog(["{top}/lib/x", "{top}/bin/l -> ../lib/x"])
  expect tab.texts(css(".listing .alert")) == []
  tab.click("Explore it")
  tab.type("Path", "{top}/bin/l")
  expect tab.texts(css(".verdict > *")) == ["Leads, in 1 hop, to the file", "{top}/lib/x"]
}

const ls_advice = "Run LC_ALL=C ls -lAR --time-style=long-iso instead, and paste that."

test "lines of ls whose dates can't be read are reported, with what to run instead" {
  set_time_limit(2m)
  columns = each(
    "root root 5  8 gen 13.58",
    "root root 5 13:58  8 Thg 1 ",
    "5 Jan  1  2020",
    "root root 5 2020-01-01 ",
  )
  tab = open_dialog([
    ".:", "drwxr-xr-x 3 {columns} opt", "", "./opt:", "drwxr-xr-x 2 {columns} app",
    "lrwxrwxrwx 1 {columns} run -> app/x", "", "./opt/app:", "-rw-r--r-- 1 {columns} x",
  ])
  expect tab.texts(css(".found")) == ["2 folders, 0 files and 0 links"]
  expect tab.texts(css(".problems strong")) == ["4 lines will be left out"]
  expect tab.texts(css(".problems p"))
    == [2, 5, 6, 9].map(line => "Line {line}: Its date is in a style that can't be read.")
      + [ls_advice]
}

test "the colors of ls are no part of a name" {
  (start, reset) = ("1 root root 5 Jan  8 13:58", "\u{1b}[0m")
  tab = open_dialog([
    "drwxr-xr-x {start} {reset}\u{1b}[01;34mapp{reset}",
    "lrwxrwxrwx {start} \u{1b}[01;36mrun{reset} -> \u{1b}[01;34mapp{reset}\u{1b}[K",
  ])
  expect tab.texts(css(".listing .alert")) == []
  tab.click("Explore it")
  expect tab.value("Path") == "/run" and tab.texts(css(".verdict h2")) == ["/app"]
}

test "the dialog says that ls -R won't do, and makes no names of it" {
  tab = open_dialog([".:", "opt", "", "./opt:", "app", "run", "", "./opt/app:", "x"])
  expect tab.texts(css(".problems strong")) == ["7 lines will be left out"]
  expect tab.texts(css(".problems p"))[3..]
    == ["Line 5: Plain ls -R shows no targets, so a long listing is needed.", ls_advice]
  expect tab.is_disabled("Explore it")
}

test "find -ls under ls -lAR isn't put under the last heading" {
  tab = open_dialog([
    "etc:",
    "total 4",
    "drwxr-xr-x 2 root root 4096 Jan  8 13:56 alternatives",
    "",
    "etc/alternatives:",
    "total 0",
    "lrwxrwxrwx 1 root root 13 Jan  8 13:56 editor -> ../../bin/vim",
    "  9979080      0 lrwxrwxrwx   1 root     root            7 Jan  8 13:56 bin -> usr/bin",
    "  9979057      4 drwxr-xr-x   3 root     root         4096 Jan  8 13:56 usr",
    "  9979071      4 drwxr-xr-x   2 root     root         4096 Jan  8 13:56 usr/bin",
    "  9979079      0 -rw-r--r--   1 root     root            0 Jan  8 13:56 usr/bin/vim",
  ])
  expect tab.texts(css(".listing .alert")) == []
  tab.click("Explore it")
  expect tab.texts(css(".tree-pane .name")).join(" ") == "/ bin etc alternatives editor usr bin vim"
  type_move(tab, "/usr/bin/vim", "/usr/bin/vim.basic")
  expect cards(tab) == ["Breaks", "/etc/alternatives/editor", "../../bin/vim.basic"]
}

test "find -ls is read from the top between two listings of ls, with no prompts" {
  // This is the output of `ls -lAR etc; find bin usr -ls; ls -lAR opt`.
  tab = open_dialog([
    "etc:",
    "total 0",
    "lrwxrwxrwx 1 root root 10 Jan  8 15:26 vi -> ../bin/vim",
    "  9978323      0 lrwxrwxrwx   1 root     root            7 Jan  8 15:26 bin -> usr/bin",
    "  9978211      4 drwxr-xr-x   3 root     root         4096 Jan  8 15:26 usr",
    "  9978260      4 drwxr-xr-x   2 root     root         4096 Jan  8 15:26 usr/bin",
    "  9978307      0 -rw-r--r--   1 root     root            0 Jan  8 15:26 usr/bin/vim",
    "opt:",
    "total 0",
    "lrwxrwxrwx 1 root root 9 Jan  8 15:26 ed -> ../etc/vi",
  ])
  expect tab.texts(css(".listing .alert")) == []
  expect tab.texts(css(".found")) == ["4 folders, 1 file and 3 links"]
  tab.click("Explore it")
  tab.type("Path", "/opt/ed")
  expect tab.texts(css(".verdict > *")) == ["Leads, in 3 hops, to the file", "/usr/bin/vim"]
}

test "the lines of rpm -qlv are read, even with a size that looks like a year" {
  tab = open_dialog([
    "drwxr-xr-x    2 root     root                        0 Mar  1  2024 /usr/lib/app",
    "-rwxr-xr-x    1 root     root                     2024 Mar  1  2024 /usr/lib/app/run",
    "lrwxrwxrwx    1 root     root                       14 Mar  1  2024 /usr/bin/app -> ../lib/app/run",
  ])
  expect tab.texts(css(".listing .alert")) == []
  expect tab.texts(css(".found")) == ["4 folders, 1 file and 1 link"]
  tab.click("Explore it")
  tab.type("Path", "/usr/bin/app")
  expect tab.texts(css(".verdict > *")) == ["Leads, in 1 hop, to the file", "/usr/lib/app/run"]
}
