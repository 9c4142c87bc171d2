// Reads dates and numbers as spreadsheets and analytics tools write them.
import time { Date }
import unicode

// What a date such as "yesterday" or 3/4/2026 has to be read against.
pub data Calendar { today: Date, is_month_first: Bool }

pub fn read_date(cell: Str, calendar: Calendar) -> Date? {
  text = unicode.lower(cell.trim())
  if text == "today" { return calendar.today }
  if text == "yesterday" { return calendar.today.plus_days(-1) }

  // Google Analytics writes 20260304.
  if text.size == 8 and text.parse_digits(10) is some(digits) {
    return Date.of(digits / 10_000, digits / 100 % 100, digits % 100)
  }

  parts = unicode.split_where(text, c => c is ' ' | '-' | '/' | '.' | ',').filter(it => it.size > 0)
  [first, second, third] = parts else return none
  if first.size == 4 and first.parse_digits(10) is not none { return date_of(first, second, third) }
  is_month_first = month_named(first) is not none
    or (month_named(second) is none and calendar.is_month_first and not text.has('.'))
  if is_month_first { date_of(third, first, second) } else { date_of(third, second, first) }
}

fn date_of(year: Str, month: Str, day: Str) -> Date? {
  if year.size != 2 and year.size != 4 { return none }
  century = if year.size == 2 { 2000 } else { 0 }
  month_number = month_named(month) else try month.parse_digits(10)
  Date.of(century + try year.parse_digits(10), month_number, try day.parse_digits(10))
}

fn month_named(word: Str) -> Int? {
  if word.size < 3 { return none }
  (try time.month_names.find_where(name => name.lower_ascii().starts_with(word))) + 1
}

// Reads 1204, or 1,204 with any usual mark between its thousands. A fraction such as 4.5 is none.
pub fn read_whole(cell: Str) -> Int? {
  // A second kind of mark would be a decimal point, so only the first kind parts the groups.
  text = cell.trim()
  mark = text.chars.first_where(c => not c.is_digit()) else return text.parse_digits(10)
  if mark is not ',' | '.' | ' ' | '\'' | '\u{a0}' | '\u{202f}' { return none }

  groups = unicode.split_where(text, c => c == mark)
  is_grouped = 1 <= groups[0].size <= 3 and groups[1..].all(group => group.size == 3)
  if not is_grouped or groups[0].starts_with("0") { return none }
  groups.join("").parse_digits(10)
}
