// What a line of a listing says, whichever tool wrote it, and what the readers of the formats
// share.

// A `bare` path is a file, unless another line shows that it's a folder or a link.
pub type Shape = folder | bare | link(target: Text)
pub type Line = item(path: Text, shape: Shape) | filler | unreadable(Fault)

pub table Fault | message: Str                                        | needs_other_ls: Bool {
  stray         | "This isn't in the same format as the other lines." | false
  odd_date      | "Its date is in a style that can't be read."        | true
  names_only    | "Plain ls -R shows no targets, so a long listing is needed." | true
}

// With -F, `ls` and `tree` put one of these after a folder, an executable, a pipe or a socket.
const marks = "/*|="

// A mark always follows something, so a lone `/` is the root.
pub fn without_mark(text: Str) -> Str {
  if text.size > 1 and marks.has(text[text.size - 1]) { text[..text.size - 1] } else { text }
}

pub fn is_number(word: Str) -> Bool { word.parse_digits(10) is not none }
