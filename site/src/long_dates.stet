// Finds where the date ends in a line of a long listing, and so where the name starts. Dates come
// in many styles and languages, so they're known by how they end: with a year or a time of day.
import ./formats { is_number }

// Counts the words from the mode to the end of the date. Returns none if that isn't the first year
// or time, since the name would be misread.
pub fn date_end(words: [Str]) -> Int? {
  for index, word in words {
    (before, after) = (words[..index], words[index + 1..])
    if index >= words_before_year and is_year(word) { return end_at_year(before) }
    if is_time(word) { return end_at_time(before, word, after) }
  }

  none
}

// A size can look like a year, as in `1 root root 2024 Mar 1 2024`, but is among these first words.
const words_before_year = 6

fn end_at_year(before: [Str]) -> Int? {
  // This year is in a name, as in `8 gen 13.58 2019 taxes`.
  if has_odd_date(before) { none } else { before.size + 1 }
}

fn end_at_time(before: [Str], time: Str, after: [Str]) -> Int? {
  // This time is in a name, as in `Mar 1 2020 at 10:30`. Straight after a number it's still in the
  // date, as in `2027-01-08 07:05` or `8 Jan 2027 14:31`.
  if has_odd_date(before) and not starts_with_digit(before[before.size - 1]) { return none }

  // This time starts its date, as in the Vietnamese `13:58 8 Thg 1`, whose end can't be found. It
  // has no day before it, unlike `Jan 8 13:58 10 Jan notes`, and room for a month and a name after.
  if after is [day, _, _, ..] and is_day(day) and not has_day(before) { return none }

  // `ls --full-time` ends with a zone, as in `07:05:01.000000000 +0100`, and `tar` doesn't.
  has_zone = time.has('.') and after.first() is some(zone) and is_zone(zone)
  before.size + if has_zone { 2 } else { 1 }
}

// Whether the last number so far ends a date in a style that can't be read. That's the Italian
// `8 gen 13.58`, the `2020-03-01` of `--time-style=iso`, or a `Mar 1 2020` that comes too soon to
// be told from a size, because `ls -go` has no owner and no group.
fn has_odd_date(words: [Str]) -> Bool {
  number = words.last_where(starts_with_digit) else return false
  is_dotted_time(number) or starts_with_year(number)
}

// Whether these columns go on past the size to a day of the month.
fn has_day(words: [Str]) -> Bool {
  after_link_count = words[min(2, words.size)..]
  size_at = after_link_count.find_where(starts_with_digit) else return false
  date = after_link_count[size_at + 1..]

  // Bare numbers are no date. In the `0 0 5` of `ls -n`, the owner has just passed for the size.
  if date.all(is_number) { return false }

  // The day is the 8 of `Jan 8`, or is joined to something, as in `8.`, `8일` or `01-08`.
  date.any(word => is_day(word) or starts_with_digit(word) and not is_number(word))
}

fn starts_with_digit(word: Str) -> Bool { word[0].is_digit() }
fn is_day(word: Str) -> Bool { word.parse_digits(10) is some(1..=31) }
fn is_year(word: Str) -> Bool { word.size == 4 and is_number(word) }
fn is_time(word: Str) -> Bool { word.cut(':') is (hour, some(_)) and is_number(hour) }

fn starts_with_year(word: Str) -> Bool { word.size >= 4 and word.bytes[..4].all(c => c.is_digit()) }

fn is_dotted_time(word: Str) -> Bool { word.size == 5 and word[2] == '.' and is_number(word[3..]) }

fn is_zone(word: Str) -> Bool {
  word.size == 5 and word[0] is '+' | '-' and is_number(word[1..])
}
