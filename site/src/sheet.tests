fn cells_of(text: Str) -> List<Text> {
  read_rows(text).map(row => "{row.line}: {row.date}|{row.headline}|{row.views}|{row.clicks}")
}

test "cells may be separated by tabs, commas or semicolons" {
  separator = each("\t", ",", "; ")
  expect cells_of("today,B,100,3\r\n\r\ntoday,C,90,4\r\n".replace(",", separator))
    == ["1: today|B|100|3", "3: today|C|90|4"]
}

test "a header puts the columns in any order, among others" {
  text = "\u{feff}# Export\nTitle,CTR,Clicks,Impressions,Day\nToast,3%,3,\"1,000\",today"
  expect cells_of(text) == ["3: today|Toast|1,000|3"]
}

test "a headline may have commas and quotes" {
  expect cells_of("today,Bread, at last,100,3") == ["1: today|Bread, at last|100|3"]
  expect cells_of("today\t\"Real\" bread\t1,000\t3\t\t") == [`1: today|"Real" bread|1,000|3`]
}

test "an unquoted 12,004 isn't taken for 12 views and 4 clicks" {
  expect cells_of("date,headline,views,clicks\ntoday,B,12,004,3") == ["2: today|B,12|004|3"]
}

test "a short row has empty cells" { expect cells_of("today,B,100") == ["1: today|B|100|"] }

test "no text makes it panic" (text: Text) {
  _ = read_rows(text)
  _ = read_rows("clicks,views,date,headline\n{text}")
}
