import ./entry { Entry }
import ./fixtures { count, march, record, report_header, small_board }
import ./reviewing { changes, effects, lines_for, march_entry }
import ./saving { rows_to_save }

test "a repeated row counts once, and rows that disagree don't count at all" {
  lines =
    lines_for(small_board(), "today,A,90,1\ntoday,A,90,1\ntoday,B,50,1\ntoday,Warm bread,60,2")
  expect changes(lines) == [march_entry(1, 9, 90, 1)]
  expect lines[each(2, 3)].effect == :skipped(:disagrees(:counts))
}

test "rows at different times add up, each once, in place of what the board had" {
  var board = small_board()
  record(edit board, 2, [(9, 5000, 50)])
  lines = lines_for(board, "today 9:00,B,300,12\ntoday 10:00,B,300,12\ntoday 09:00,B,300,12")
  expect changes(lines) == [march_entry(2, 9, 600, 24)] and rows_to_save(lines) == 2
  expect lines[0].effect == :replaces(march_entry(2, 9, 600, 24), count(5000, 50))
}

test "a part with no views adds nothing, and only a total of none clears the day" {
  var board = small_board()
  record(edit board, 2, [(8, 100, 3), (9, 100, 3)])
  text = "yesterday 9:00,B,0,0\nyesterday 10:00,B,0,0\ntoday 9:00,B,40,1\ntoday 10:00,B,0,0"
  expect changes(lines_for(board, text))
    == [Entry { id: 2, date: march(8), count: none }, march_entry(2, 9, 40, 1)]
}

test "a bad row takes its day's other parts with it, and no other day's" {
  bad = each("10:00,B,400,n/a", "10:00,B,400,", "10:00,warm bread,4,5", "25:00,B,400,4")
  found = effects(small_board(), "today 9:00,B,600,30\ntoday {bad}\ntoday,A,9,1\nyesterday,B,9,1")
  expect found[0] == :skipped(:other_part_skipped) and found[1] is :skipped(_)
  expect found[2..] == [:adds(march_entry(1, 9, 9, 1)), :adds(march_entry(2, 8, 9, 1))]
}

test "two rows that disagree about one part skip their whole day" {
  expect effects(small_board(), "today 9:00,B,600,30\ntoday 9:00,B,610,30\ntoday 10:00,B,400,20")
    == [:skipped(:disagrees(:counts)), :skipped(:disagrees(:counts)), :skipped(:other_part_skipped)]
}

test "equal counts are only one row if the unused cells agree too" {
  text = "Date,Headline,Views,Clicks,Device\ntoday,B,500,20,Mobile\ntoday,B,500,20,"
  expect changes(lines_for(small_board(), "{text} Mobile")) == [march_entry(2, 9, 500, 20)]
  expect effects(small_board(), "{text}{each("Desktop", "")}")[each(0, 1)]
    == :skipped(:disagrees(:unused_cells))
}

test "a day's parts aren't added to a plain row for it, which may be their total" {
  text = "today,B,1000,40\n{report_header}\ntoday,B,Mobile,600,30,\ntoday,B,Desktop,400,10,"
  expect effects(small_board(), text).all(effect => effect is :skipped(_))
}

test "a row with no time skips only its own card's day, and only beside another time than 00:00" {
  time = each("9:00", "12:00:01 AM", "0:00-08:00")
  text =
    "today,B,9,1\ntoday {time},B,9,1\ntoday {time},A,8,1\nyesterday,B,7,1\nyesterday 0:00,B,7,1"
  found = effects(small_board(), text)
  expect found[each(0, 1)] == :skipped(:total_beside_hours)
  expect found[2..] == [
    :adds(march_entry(1, 9, 8, 1)), :adds(march_entry(2, 8, 7, 1)),
    :unchanged(march_entry(2, 8, 7, 1)),
  ]
}

test "parts may add up to a billion views, and no more" {
  text = "today 9:00,B,999999999,1\ntoday 10:00,B,"
  expect changes(lines_for(small_board(), "{text}1,1")) == [march_entry(2, 9, 1_000_000_000, 2)]
  expect effects(small_board(), "{text}2,1")[each(0, 1)] == :skipped(:total_too_large)
}

test "two names for one card don't make two parts" {
  var board = small_board()
  for name in ["Ad 1", "Ad 3"] { board.give_name(name, 1, march(1)) }
  expect changes(lines_for(board, "today,Ad 1,9,1\ntoday,Ad 3,9,1")) == [march_entry(1, 9, 9, 1)]
  expect changes(lines_for(board, "today,Ad 1,9,1\ntoday,Ad 3,8,1")).is_empty()
}
