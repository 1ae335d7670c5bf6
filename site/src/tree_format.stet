// Reads the output of `tree`.
import ./formats { Line, is_number, without_mark }
import ./long_rows { has_mode }
import ./plain_format { item, plain_line }

pub fn is_drawn_tree(lines: [Str]) -> Bool { lines.any(line => branch(line) is not none) }

// Without -F, `tree` draws an empty folder just as it draws a file.
pub fn is_unmarked_tree(lines: [Str]) -> Bool {
  is_drawn_tree(lines) and not lines.any(draws_marked_folder)
}

// Each level is four characters further in than its folder.
pub fn read(lines: [Str]) -> List<Line> {
  is_marked = lines.any(draws_marked_folder)
  var answers = List<Line>(), above = List<Text>()
  for line in lines {
    (depth, text) = branch(line) else (0, line)
    answer = if depth > 0 {
      if is_marked { without_marks(item(text)) } else { item(text) }
    } else if is_tally(text) {
      Line.filler
    } else if has_mode(text) {
      Line.unreadable(:stray)
    } else {
      plain_line(text)
    }

    if answer is :item(name, shape) {
      above.truncate(depth)
      while above.size < depth { above.push("") }
      above.push(name)
      answers.push(:item(above.join("/"), shape))
    } else {
      answers.push(answer)
    }
  }

  answers
}

fn draws_marked_folder(line: Str) -> Bool {
  branch(line) is some((_, text)) and item(text) is :item(_, :folder)
}

fn without_marks(line: Line) -> Line {
  match line {
    :item(name, :link(target)) => :item(without_mark(name), :link(without_mark(target)))
    :item(name, shape) => :item(without_mark(name), shape)
    else => line
  }
}

const branch_marks: List<Text> = ["├── ", "└── ", "|-- ", "`-- "]

// Returns the depth of a line that `tree` drew, and what comes after the drawing.
fn branch(line: Str) -> (Int, Str)? {
  for mark in branch_marks {
    if line.cut_text(mark) is (indent, some(text)) and is_indent(indent) {
      return (indent.char_count() / 4 + 1, text.trim())
    }
  }

  none
}

fn is_indent(text: Str) -> Bool {
  text.char_list().all(c => c is '│' | '|' | ' ' | '\t' | '\u{a0}')
}

// `tree` ends with a line such as "3 directories, 5 files".
fn is_tally(line: Str) -> Bool {
  [count, noun, ..] = line.words().list() else return false
  is_number(count) and noun.starts_with("director")
}
