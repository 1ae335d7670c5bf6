// What's left for the name, in a file's line that has these columns after its count of links.
fn name_in(columns: Str) -> Text? {
  line = "-rw-r--r-- 1 {columns}"
  words = line.words().list()
  words[(try date_end(words))..].join(" ")
}

test "a date ends at its year, its time or its zone" {
  columns = each(
    "root root 2024 Mar 1 2024",
    "root root 5 2027-01-08 07:05",
    "5 8 Jan 2027 14:31",
    "root root 5 2027-01-08 07:05:01.000000000 +0100",
    "root root 5 Jan 8 13:58",
    "root root 5 8. 1. 13:58",
    "root root 5 1월 8일 13:58",
    "root root 5 01-08 13:58",
  )
  expect name_in("{columns} 10 Jan notes") == "10 Jan notes"
}

test "a date has no end if its first year or time is in the name, or starts the date" {
  columns = each(
    "root root 5 8 gen 13.58 2019 taxes",
    "root root 5 2020-03-01 2019 taxes",
    "5 Mar 1 2020 at 10:30",
    "root root 5 13:58 8 Thg 1 f",
    "0 0 5 13:58 8 Thg 1 f",
  )
  expect name_in(columns) is none
}
