// Finds where the date ends in a line of a long listing, and so where the name starts.
import ./formats { is_number }

// Counts the words from the mode to the end of the date, which is a time of day or a year. A size
// can look like a year, but always comes before the seventh word. Returns none for a date that
// seems to end earlier or later than that.
pub fn date_end(words: [Str]) -> Int? {
  for index, word in words {
    if index >= 6 and word.size == 4 and is_number(word) {
      return if has_ended_date(words[..index]) { none } else { index + 1 }
    }

    if word.cut(':') is (hour, some(rest)) and is_number(hour) {
      if has_ended_date(words[..index]) and not words[index - 1][0].is_digit() { return none }
      if words[index + 1..] is [day, _, _, ..] and is_day(day) and not has_day(words[..index]) {
        return none
      }

      has_zone = rest.has('.') and words.get(index + 1) is some(zone) and is_zone(zone)
      return index + if has_zone { 2 } else { 1 }
    }
  }

  none
}

// Whether the last number so far is like 2020, 2020-03-01 or 13.58. What follows is then a name.
fn has_ended_date(words: [Str]) -> Bool {
  number = words.last_where(word => word[0].is_digit()) else return false
  is_dotted_time = number.size == 5 and number[2] == '.' and is_number(number[3..])
  is_dotted_time or number.size >= 4 and number.bytes[..4].all(c => c.is_digit())
}

// Whether the columns so far go on past the size to a day. In Vietnamese the time comes first.
fn has_day(words: [Str]) -> Bool {
  columns = words[min(2, words.size)..]
  size_at = columns.find_where(word => word[0].is_digit()) else return false
  date = columns[size_at + 1..]
  date.any(word => not is_number(word))
    and date.any(word => is_day(word) or word[0].is_digit() and not is_number(word))
}

fn is_day(word: Str) -> Bool { word.parse_digits(10) is some(1..=31) }

fn is_zone(word: Str) -> Bool {
  word.size == 5 and word[0] is '+' | '-' and is_number(word[1..])
}
