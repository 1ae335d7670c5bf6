import ./helpers { lines_of, tangled_tree }

fn entries(text: Str) -> List<Text> {
  reading = read(text)
  expect reading.problems == []
  lines_of(reading.tree)
}

test "a plain listing needn't name its folders, or come in order" {
  text =
    "# A comment\n\n./usr\n  usr/bin/vi  ->  vim \r\n/usr/bin/vim\ntmp/\nusr/bin/vi\nmy notes\n"
  expect entries(text)
    == ["/my notes", "/tmp/", "/usr/", "/usr/bin/", "/usr/bin/vi -> vim", "/usr/bin/vim"]
  expect entries("a\na/b\na/b/c") == ["/a/", "/a/b/", "/a/b/c"]
  expect entries("") == []
}

test "a line that can't be used is reported, and the rest are kept" {
  reading = read("bin/ls\nbin -> usr/bin\nbin -> sbin\na/../b\nempty ->\n/ -> x\nbin -> usr/bin")
  expect lines_of(reading.tree) == ["/bin -> usr/bin"]
  expect reading.problems.map(problem => "{problem.line}: {problem.message}") == [
    "1: /bin is a link, so list this where it really is.",
    "3: /bin is already listed as something else.",
    "4: Only a link's target can have “..” in it.",
    "5: This link has no target.",
    "6: The root can't be a link.",
  ]
}

test "a tree that's written out reads back the same, in either order" (seed: u64) {
  lines = lines_of(tangled_tree(seed))
  expect entries(lines.join("\n")) == lines
  expect entries(lines.reversed().join("\n")) == lines
}

test "any text can be read" (text: Text) { expect read(text).problems.size <= text.lines().size }
