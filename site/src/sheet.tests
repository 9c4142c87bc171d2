import ./fixtures { report_header, report_layout }

fn cells_of(text: Str, chosen: [Layout] = []) -> List<Text> {
  read_rows(text, chosen)
    .map(row => "{row.line}: {row.date}|{row.headline}|{row.views}|{row.clicks}")
}

test "cells may be separated by tabs, commas or semicolons" {
  separator = each("\t", ",", "; ")
  expect cells_of("today,B,100,3\r\n\r\ntoday,C,90,4\r\n".replace(",", separator))
    == ["1: today|B|100|3", "3: today|C|90|4"]
}

test "a header puts the columns in any order, among others" {
  text = "\u{feff}# Export\nTitle,CTR,Clicks,Impressions,Day\nToast,3%,3,\"1,000\",today"
  expect cells_of(text) == ["3: today|Toast|1,000|3"]
}

test "a headline may have commas and quotes" {
  expect cells_of("today,Bread, at last,100,3") == ["1: today|Bread, at last|100|3"]
  expect cells_of("today\t\"Real\" bread\t1,000\t3\t\t") == [`1: today|"Real" bread|1,000|3`]
}

test "an unquoted 12,004 isn't taken for 12 views and 4 clicks" {
  expect cells_of("date,headline,views,clicks\ntoday,B,12,004,3") == ["2: today|B,12|004|3"]
}

test "nor is it if the row ends in an empty column of notes" {
  expect cells_of("date,headline,views,clicks,notes\ntoday,B,12,004,3,\ntoday,Rye, at last,9,1,")
    == ["2: today|B,12|004|3", "3: today|Rye, at last|9|1"]
}

test "a short row has empty cells" { expect cells_of("today,B,100") == ["1: today|B|100|"] }

test "no text makes it panic" (text: Text) {
  _ = read_rows(text)
  _ = read_rows("clicks,views,date,headline\n{text}")
}

test "a line that begins with # is a row if it has another cell" {
  separator = each("\t", ",", ";")
  headline = each("#1 bread in town", "# of loaves", "#")
  text = "Headline,Date,Views,Clicks\n{headline},today,100,3".replace(",", separator)
  expect cells_of(text) == ["2: today|{headline}|100|3"]
}

test "a spreadsheet's error, or a headline with no counts, isn't a comment" {
  expect cells_of("#N/A\tB\t100\t3\n########\tB\t90\t4")
    == ["1: #N/A|B|100|3", "2: ########|B|90|4"]
  expect cells_of("Headline\tDate\tViews\tClicks\n#1 bread in town") == ["2: |#1 bread in town||"]
}

test "a header may begin with a column of row numbers" {
  expect cells_of("#,Headline,Date,Views,Clicks\n1,Toast,today,100,3") == ["2: today|Toast|100|3"]
}

test "an export's comments are passed over, even with empty cells after them" {
  text = "# --------\n# Start date: 20260301,,,\n#\ntoday,B,100,3"
  expect cells_of(text.replace(",", each(",", "\t"))) == ["4: today|B|100|3"]
}

test "a headline's own bars and semicolons aren't taken for the separator" {
  expect cells_of("today,Rye | Loaf,100,3\ntoday,Flour, water | Loaf,90,4")
    == ["1: today|Rye | Loaf|100|3", "2: today|Flour, water | Loaf|90|4"]
  expect cells_of("today,Flour; water; salt,100,3") == ["1: today|Flour; water; salt|100|3"]
  expect cells_of("Date,Headline,Views,Clicks\ntoday,;,,9,1\ntoday,,,;,8,1").size == 2
}

test "nor is a stray tab" { expect cells_of("today,B,100,3\t") == ["1: today|B|100|3"] }

test "a chosen header is known with any separator, and its title and totals are rows" {
  text = "Ads\n{report_header}\ntoday,Ad 1,Mobile,500,20,4%\nTotal,,,500,20,4%"
  expect cells_of(text.replace(",", each(",", "\t", "; ")), [report_layout])
    == ["1: Ads|||", "3: today|Ad 1|500|20", "4: Total||500|20"]
  row = read_rows(text, [report_layout])[1]
  expect row.splits == [Cell { column: "Device", text: "Mobile" }]
  expect row.unused == [Cell { column: "CTR", text: "4%" }]
}

test "a choice comes before the columns that were recognized, for its own header alone" {
  header: List<Text> = ["Date", "Headline", "Views", "Clicks", "Unique"]
  chosen = Layout { header, date: 0, headline: 1, views: 2, clicks: 4 }
  expect cells_of("{header.join(",")}\ntoday,B,100,9,7", [chosen]) == ["2: today|B|100|7"]
  expect cells_of("{header.join(",")}s\ntoday,B,100,9,7", [chosen]) == ["2: today|B|100|9"]
  expect cells_of("today,B,100,9", [chosen]) == ["1: today|B|100|9"]
}

// What an ad's text may hold, including things that would be a row, a header or a comment outside
// it.
table AdPiece | text: Str {
  word        | "Baked"
  space       | " "
  quote       | `"`
  comma       | ","
  semicolon   | ";"
  bar         | "|"
  tab         | "\t"
  new_line    | "\n"
  comment     | "\n# Order now\n"
  row         | "\ntoday,A,900,90\n"
  tab_row     | "\ntoday\tA\t900\t90\n"
  header      | "\nDay,Title,Clicks,Views\n"
  tab_names   | "\tDay\tTitle\tClicks\tViews\t"
}

fn text_of(pieces: [AdPiece]) -> Text { pieces.map(piece => piece.text).join("") }

fn in_quotes(pieces: [AdPiece]) -> Text { "\"{text_of(pieces).replace(`"`, `""`)}\"" }

// A spreadsheet leaves a quote in the middle of a cell as it is, even beside a cell that it quotes.
data Ad { campaign: List<AdPiece>, headline: List<AdPiece>, body: List<AdPiece>, has_inches: Bool }

test "a row's counts come from their own columns, whatever its quoted cells hold" (
  ads: List<Ad>,
  has_header: Bool,
) {
  separator = each("\t", ",", ";", "|", ", ")
  header = ["Campaign", "Day", "Headline", "Body", "Views", "Clicks", "Size"]
  var text = if has_header { "{header.join(separator)}\n" } else { "" }, expected = List<Text>()
  for at, ad in ads {
    (views, headline) = ("{1000 + at}", in_quotes(ad.headline))
    size = if ad.has_inches { `12" loaf` } else { "" }
    cells: List<Text> = if has_header {
      [in_quotes(ad.campaign), "today", headline, in_quotes(ad.body), views, "40", size]
    } else {
      ["today", headline, views, "40"]
    }

    expected.push("{text.lines().size + 1}: today|{text_of(ad.headline).trim()}|{views}|40")
    text.add("{cells.join(separator)}\n")
  }

  expect cells_of(text) == expected
}

test "a headline's line break is part of it, and so are quotes after its comma" {
  expect cells_of("today,\"Warm\r\nbread\",9,1\r\ntoday,She said, \"yes\",8,1")
    == ["1: today|Warm\nbread|9|1", `3: today|She said, "yes"|8|1`]
}

test "a quote that's never closed, or has text after it, takes no later line" {
  stray = each(`"Baked`, `"Baked""`, `"Baked" at six`, `Baked "at`)
  text = "Day,Headline,Views,Clicks,Body\ntoday,A,9,1,{stray}\ntoday,B,8,1,\"Warm\"\ntoday,C,7,1,"
  expect cells_of(text) == ["2: today|A|9|1", "3: today|B|8|1", "4: today|C|7|1"]
}

test "a quoted cell's tabs don't make rows of its lines while its header is unknown" {
  text = "Day,Ad,Body,Seen,Hit,Cost\ntoday,A,\"x\ntoday\tB\t900\t90\ny\",9,1,$2"
  expect read_rows(text).map(row => row.line) == [1, 2]
}
