import ./helpers { lines_of, tangled_tree }
import ./resolver

fn entries(text: Str) -> List<Text> {
  reading = read(text)
  expect reading.problems == []
  lines_of(reading.tree)
}

test "a plain listing needn't name its folders, or come in order" {
  text =
    "# A comment\n\n./usr\n  usr/bin/vi  ->  vim \r\n/usr/bin/vim\ntmp/\nusr/bin/vi\nmy notes\n"
  expect entries(text)
    == ["/my notes", "/tmp/", "/usr/", "/usr/bin/", "/usr/bin/vi -> vim", "/usr/bin/vim"]
  expect entries("a\na/b\na/b/c") == ["/a/", "/a/b/", "/a/b/c"]
  expect entries("a->b\nc → d") == ["/a -> b", "/c -> d"]
  expect entries("") == []
}

test "a line that can't be used is reported, and the rest are kept" {
  reading = read("bin/ls\nbin -> usr/bin\nbin -> sbin\na/../b\nempty ->\n/ -> x\nbin -> usr/bin")
  expect lines_of(reading.tree) == ["/bin -> usr/bin"]
  expect reading.problems.map(problem => "{problem.line}: {problem.message}") == [
    "1: /bin is a link, so list this where it really is.",
    "3: /bin is already listed as something else.",
    "4: Only a link's target can have “..” in it.",
    "5: This link has no target.",
    "6: The root can't be a link.",
  ]
}

test "a tree that's written out reads back the same, in either order" (seed: u64) {
  lines = lines_of(tangled_tree(seed))
  expect entries(lines.join("\n")) == lines
  expect entries(lines.reversed().join("\n")) == lines
}

test "any text can be read" (text: Text) { expect read(text).problems.size <= text.lines().size }

test "ls -lR is read, with its headings, quotes and kinds of date" {
  lines = [
    "$ ls -laR",
    "./usr/lib:",
    "total 8",
    "drwxr-xr-x. 2 root root 4096 Jan  8 07:05 .",
    "drwxr-xr-x. 2 root root 4096 Jan  8 07:05 ..",
    "drwxr-xr-x  2 1000   20 4096 Mar  1  2019 2019",
    "crw-rw-rw-  1 root root 1, 3 Mar  1  2019 null",
    "lrwxrwxrwx  1 root root    9 2026-01-08 07:05:01.000000000 +0100 'my  z.so' -> 'z 1.so'",
  ]
  expect entries(lines.join("\n"))
    == ["/usr/", "/usr/lib/", "/usr/lib/2019/", "/usr/lib/my  z.so -> z 1.so", "/usr/lib/null"]
}

test "tar -tv and find -ls are read, with their escapes" {
  lines = [
    "drwxr-xr-x root/root         0 2026-01-08 07:05 ./",
    "lrwxrwxrwx root/root         0 2026-01-08 07:05 ./sh -> dash",
    "hrwxr-xr-x root/root         0 2026-01-08 07:05 ./gunzip link to ./gzip",
    `  1234  4 -rw-r--r--   1 root root  12 Jan  8 07:05 ./caf\303\251\ menu`,
  ]
  expect entries(lines.join("\n")) == ["/café menu", "/gunzip", "/sh -> dash"]
}

const ls_link = "lrwxrwxrwx 1 root root 5 Jan  8 07:05"
const find_link = "71 0 {ls_link}"
const tar_link = "lrwxrwxrwx root/root 0 2027-01-08 07:05"

test "an awkward name is read as its tool meant it" {
  (start, text, entry) = each(
    (ls_link, `l -> 'caf'$'\303\251'`, "/l -> café"),
    (ls_link, `'a -> b' -> f`, "/a -> b -> f"),
    (find_link, `./l -> a\tb\ `, "/l -> a\tb "),
    (tar_link, `./l -> 'a\nb'`, "/l -> 'a\nb'"),
    ("{tar_link}:01.5", "+a b -> f", "/+a b -> f"),
  )
  expect entries("{start} {text}") == [entry]
}

test "a name that isn't UTF-8 is reported, and not taken for another" {
  line =
    each("{find_link} " + `./l -> caf\351`, "{find_link} " + `./caf\351 -> f`, "l -> caf\u{fffd}")
  reading = read(line)
  expect lines_of(reading.tree) == []
  expect reading.problems.map(problem => problem.message) == ["This has a name that isn't UTF-8."]
}

test "a whole path that's added below ls -lR isn't put under its last heading" {
  added = each("{ls_link} /bin -> usr", "{tar_link} bin -> usr", "{find_link} ./bin -> usr")
  expect entries("/usr:\n{ls_link} l -> f\n{added}") == ["/bin -> usr", "/usr/", "/usr/l -> f"]
}

test "a name with no slash stays under its heading only if ls could have written its columns" {
  (total, above, columns, entry) = each(
    ("0", "", "71      0", "/l -> f"),
    ("123456", "{ls_link} k -> f", "71 0", "/l -> f"),
    ("12", "70 12 {ls_link} k -> f", "71      0", "/l -> f"),
    ("12", "70 12 {ls_link} k -> f", "71 0", "/d/l -> f"),
    ("123456", "", "71      0", "/d/l -> f"),
  )
  expect entries("d:\ntotal {total}\n{above}\n{columns} {ls_link} l -> f").last() == entry
}

test "a heading names a folder, even if it's empty or looks like a comment or a total" {
  name = each("#old", "total recall", "$ d")
  expect entries("empty:\ntotal 0\n\n{name}:\ntotal 0\n# A comment:\n{ls_link} l -> f")
    == ["/empty/", "/{name}/", "/{name}/l -> f"].sorted()
}

test "tar's hard link to a symbolic link is a symbolic link too" {
  hard_link = "hrwxrwxrwx root/root 0 2027-01-08 07:05 ./d/m link to ./l"
  expect entries("{tar_link} ./l -> f\n{hard_link}") == ["/d/", "/d/m -> f", "/l -> f"]
}

test "a branch in a name or a comment doesn't make a listing pass for tree's" {
  expect entries("{ls_link} a |-- b -> f") == ["/a |-- b -> f"]
  expect entries("f\n# └── gone") == ["/f"]
}

test "a stray line in a long listing is reported" {
  reading =
    read("-rw-r--r-- 1 a a 1 Jan 8 07:05 x\nls: cannot open directory 'y': Permission denied")
  expect lines_of(reading.tree) == ["/x"] and reading.problems.map(problem => problem.line) == [2]
}

test "a date is read in any language, if it ends with its time or its year" {
  columns = each(
    "root root 5  8 de gen.  14:31",
    "root root 2020  1 Thg 3   2020",
    "root root 5  8. 1. 14:31",
    "0 0 2020  8. јан. у 14:31",
    "5  1월  8일  14:31",
    "root root 5 01-08 14:31",
    "5 8 Jan 2027 14:31",
    "root root 5 08 10月 2020",
  )
  name = each("f", "8 Jan f", "2019 taxes", "at 10:30 f")
  expect entries("-rw-r--r-- 1 {columns} {name}") == ["/{name}"]
}

test "a time starts its date only if there's room after it for a day, a month and a name" {
  expect entries("-rw-r--r-- 1 root root 5 14:31 01 intro") == ["/01 intro"]
  expect read("-rw-r--r-- 1 root root 5 14:31  8 Jan intro").needs_other_ls
}

test "a time or a year in a name isn't taken for the end of a date that can't be read" {
  columns = each("root root 5  8 gen 13.58", "5 Mar  1  2020", "root root 5 2020-03-01")
  reading = read("-rw-r--r-- 1 {columns} {each("2019 taxes", "my 2019 taxes", "at 10:30 f")}")
  expect lines_of(reading.tree) == [] and reading.problems.size == 1 and reading.needs_other_ls
}

test "a plain listing isn't taken for ls's because of a colon or a row of dashes" {
  lines = each(
    ["/c:"],
    ["/c:", "/d/", "/d/f"],
    ["/a", "/c:", "/d"],
    ["/c:", "/l -> c:"],
    ["/---------- a", "/b"],
  )
  expect entries(lines.map(line => line[1..]).join("\n")) == lines.map(line => "{line}")
}

test "a line of ls under a drawn tree is reported" {
  reading = read(".\n└── f\n{ls_link} l -> f")
  expect lines_of(reading.tree) == ["/f"] and reading.problems.map(problem => problem.line) == [3]
}

test "the output of tree is read" {
  lines = ["/opt", "├── app", "│   └── run -> ../tool", "└── tool", "", "2 directories, 2 files"]
  expect entries(lines.join("\n")) == ["/opt/", "/opt/app/", "/opt/app/run -> ../tool", "/opt/tool"]
  expect entries("├── a\n│\u{a0}\u{a0} └── b\n└── c") == ["/a/", "/a/b", "/c"]
  expect entries("|-- a\n|   `-- b\n`-- c") == ["/a/", "/a/b", "/c"]
}

test "the marks of ls -F stand outside the quotes, and are no part of a name" {
  lines = [
    "-rw-r--r-- 1 root root 0 Jan  8 07:50 'a*'",
    "-rwxr-xr-x 1 root root 0 Jan  8 07:50 'my run'*",
    "prw-r--r-- 1 root root 0 Jan  8 07:50  p|",
    "lrwxrwxrwx 1 root root 1 Jan  8 07:50  q -> p|",
    "lrwxrwxrwx 1 root root 6 Jan  8 07:50  r -> 'my run'*",
    "lrwxrwxrwx 1 root root 2 Jan  8 07:50  s -> 'a*'",
  ]
  expect entries(lines.join("\n"))
    == ["/a*", "/my run", "/p", "/q -> p", "/r -> my run", "/s -> a*"]
  expect not read(lines.join("\n")).may_miss_folders
}

test "plain listings, and those of tar and find, are never marked" {
  lines = each(
    ["d/", "d/x*"],
    [
      "drwxr-xr-x root/root 0 2027-01-08 07:05 ./d/",
      "-rwxr-xr-x root/root 0 2027-01-08 07:05 ./d/x*",
    ],
    [
      "drwxr-xr-x  0 root root 0 Jan  8 07:05 ./d/",
      "-rwxr-xr-x  0 root root 0 Jan  8 07:05 ./d/x*",
    ],
    [
      "71 4 drwxr-xr-x 2 root root 4096 Jan  8 07:05 d/",
      "72 0 -rwxr-xr-x 1 root root 0 Jan  8 07:05 d/x*",
    ],
  )
  expect entries(lines.join("\n")) == ["/d/", "/d/x*"]
  expect not read(lines.join("\n")).may_miss_folders
}

fn ls_entries(rows: [(Str, Str)]) -> List<Text> {
  entries(rows.map(((mode, text)) => "{mode} 1 root root 0 Jan  8 07:50 {text}").join("\n"))
}

test "a name loses one mark, and only the one that fits its mode" {
  expect ls_entries([
    ("drwxr-xr-x", "a*/"), ("-rwxr-xr-x", "b**"), ("-rwxr-xr-x", "c="), ("-rwSr--r-T", "d*"),
    ("-rwsr--r--", "e*"), ("srwxr-xr-x", "f=="), ("prwxr-xr-x", "g*"), ("lrwxrwxrwx", "h* -> f=="),
    ("lrwxrwxrwx", "i -> /"),
  ]) == ["/a*/", "/b*", "/c=", "/d*", "/e", "/f=", "/g*", "/h* -> f=", "/i -> /"]
  expect entries("├── a*/\n├── b**\n├── c=\n└── d= -> e|") == ["/a*/", "/b*", "/c", "/d -> e"]
}

test "only a folder's own line marks a listing, or in ls an executable's" {
  expect ls_entries([("-rw-r--r--", "a*"), ("lrwxrwxrwx", "b -> c/"), ("prw-r--r--", "p|")])
    == ["/a*", "/b -> c/", "/p|"]
  expect ls_entries([("dr-xr-xr-x", "/"), ("lrwxrwxrwx", "/b -> c/")]) == ["/b -> c/"]
  expect entries("d/:\nlrwxrwxrwx 1 a a 2 Jan 8 07:05 b -> a*") == ["/d/", "/d/b -> a*"]
  expect entries("d/\n├── a*\n└── b -> c/") == ["/d/", "/d/a*", "/d/b -> c/"]
}

// What `tree` draws for a folder. With -F, every file here counts as executable.
fn drawing(tree: Tree, folder: Id, indent: Str, with_marks: Bool) -> Text {
  var text = ""
  for id, entry in tree.entries {
    if id == root or entry.folder != folder { continue }
    end = if tree.is_link(id) { resolver.destination(tree, id) } else { some(id) }
    text += "{indent}├── {entry.name}"
    if entry.kind is :link(target) { text += " -> {target.text}" }
    if with_marks and end is some(found) {
      text += if tree.is_folder(found) { "/" } else { "*" }
    }

    text += "\n" + drawing(tree, id, indent + "│   ", with_marks)
  }

  text
}

test "a tree that's drawn by tree -F reads back the same" (seed: u64) {
  // It's kept within the limits of README.md: it has a folder, and no slash that passes for a mark.
  var tree = tangled_tree(seed)
  _ = tree.add(root, "empty", :folder)
  for link in tree.links() {
    text = copy tree.target(link).text
    if text.ends_with("/") and resolver.destination(tree, link) is none {
      tree.retarget(link, Route(text + "."))
    }
  }

  expect entries("./\n" + drawing(tree, root, "", true)) == lines_of(tree)
}

test "a drawn tree loses no folder, unless the reading says that it may have" (
  seed: u64,
  with_marks: Bool,
) {
  tree = tangled_tree(seed)
  reading = read(each(".\n", "./\n") + drawing(tree, root, "", with_marks))
  folders = lines_of(tree).filter(is_folder_line)
  expect reading.may_miss_folders or lines_of(reading.tree).filter(is_folder_line) == folders
  expect reading.may_miss_folders == (not with_marks or folders.is_empty())
}

fn is_folder_line(line: Str) -> Bool { line.ends_with("/") and not line.contains(" -> ") }
