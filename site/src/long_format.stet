// Reads the output of `ls -lR`, `find -ls`, `tar -tv`, `dpkg -c` or `rpm -qlv`, or of several of
// them pasted together. `long_rows` reads each entry's line, and this adds what depends on others.
import ./formats { Line, Shape }
import ./long_rows { Row, has_mode, unquote }
import ./plain_format { is_prompt, plain_line }

pub fn read(lines: [Str]) -> List<Line> {
  roles = List.filled_by(lines.size, index => role_of(lines[index], lines.get(index + 1) else ""))
  var reader = Reader { is_marked: is_marked(roles) }
  roles.map(role => reader.read(role))
}

// What a line is in the listing.
type Role = row(Row) | heading(Heading) | prompt | other(Line)

fn role_of(line: Str, next_line: Str) -> Role {
  if long_rows.read(line) is some(row) { return :row(row) }
  text = line.trim()
  if has_mode(text) { return :other(:unreadable(:odd_date)) }
  if read_heading(text, next_line) is some(heading) { return :heading(heading) }
  if is_prompt(text) { return :prompt }
  :other(if plain_line(text) is :filler or is_total(text) { :filler } else { :unreadable(:stray) })
}

fn is_total(text: Str) -> Bool { text.starts_with("total ") }

// `find d/ -ls` prints the slash that it was given, which is no mark.
fn is_marked(roles: [Role]) -> Bool {
  roles.any(role => role is :row(row) and row.shows_marking())
    and not roles.any(role => role is :row(row) and row.has_path_from_find())
}

// `ls -R` names each folder above its entries. `widest_blocks` is the widest column of blocks that
// this `ls` could have written, and is none once a row shows that it writes no such column.
type Heading { folder: Text, widest_blocks: Int? }

// `ls -lis` only pads its blocks as widely as this if its total is as wide.
const find_blocks_width = 6

// A heading can look like a comment, but `ls` follows it with a total.
fn read_heading(text: Str, next_line: Str) -> Heading? {
  if plain_line(text) is :filler and not is_total(next_line.trim()) { return none }
  folder = unquote(try text.strip_suffix(":"))
  total_width = next_line.words().list().last()?.size else 0
  Heading { folder, widest_blocks: max(find_blocks_width - 1, total_width) }
}

// `find bin -ls` starts with the bare name `bin`, which `Row.has_path_from_find` can't tell from a
// name under this heading. Its blocks can, if they don't fit. They're no use without a heading to
// compare them with, or if their padding is lost, so the marks and the escapes go by the path.
fn Heading.is_ended_by(self, row: Row) -> Bool {
  width = row.blocks_width else return false
  widest = @widest_blocks else return true
  width > widest
}

// `archived` has what `tar` has listed so far, which its hard links refer back to.
type Reader { is_marked: Bool, heading: Heading? = none, archived: Map<Text, Shape> = Map() }

fn Reader.read(edit self, role: Role) -> Line {
  match role {
    :row(row) => {
      @update_heading(row)
      @read_row(row)
    }
    :heading(heading) => {
      @heading = heading
      :item(heading.folder, :folder)
    }
    :prompt => {
      @heading = none
      :filler
    }
    :other(line) => line
  }
}

fn Reader.update_heading(edit self, row: Row) {
  if @heading is some(heading) and heading.is_ended_by(row) { @heading = none }
  if row.blocks_width is none and edit @heading is some(heading) { heading.widest_blocks = none }
}

fn Reader.read_row(edit self, row: Row) -> Line {
  (path, shape) = row.entry(@is_marked, @archived)
  if row.is_from_tar { @archived[path] = shape }
  if path == ".." { return :filler }

  is_whole_path = row.is_from_tar or path.has('/')
  if not is_whole_path and @heading is some(heading) {
    :item("{heading.folder}/{path}", shape)
  } else {
    :item(path, shape)
  }
}
