import ./fixtures { march, report_header, report_layout }

fn offered(text: Str, chosen: [Layout] = []) -> List<Heading> {
  headings_in(text, chosen, march(9))
}

test "a header is offered once, with any separator, and a title or a row isn't" {
  separator = each(",", "\t", ";")
  rows = "{report_header}\ntoday,Ad 1,Mobile,500,n/a,\n".replace(",", separator)
  text = "Ads, by device\r\n{rows}{rows}"
  expect offered(text) == [Heading { line: 2, cells: report_layout.header, layout: none }]
  expect offered(text, [report_layout]).map(it => it.layout) == [some(report_layout)]
}

test "a plain row isn't offered, however many other separators its headline has" {
  expect offered("today,Flour; water; salt; yeast; time,100,3").is_empty()
}

test "commas in a spreadsheet's header don't split it" {
  expect offered("Day\tAd\tSeen, in all, by anyone, ever\tClicks, all")[0].cells.size == 4
}

test "a quoted cell's lines aren't offered, and a header with a line break is offered whole" {
  text =
    "Day,Ad,Seen,\"Link\nclicks\",Body\ntoday,A,9,1,\"Fresh\nFlour, water, salt, time\"\nW,X,Y,Z"
  expect offered(text.replace(",", each(",", "\t"))).map(it => "{it.line}: {it.cells.join("|")}")
    == ["1: Day|Ad|Seen|Link\nclicks|Body", "5: W|X|Y|Z"]
}
