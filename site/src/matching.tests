import ./card { Words }
import ./fixtures { march, report_header, small_board, usual_plan }
import ./intake { review }
import ./names { Name }
import ./reviewing { board_of, changes, effects, lines_for, march_entry, reader }

test "a headline is found by its letter or its words" {
  name = each("B", "b", "Warm bread", "warm  BREAD")
  expect effects(small_board(), "today,{name},100,3") == [:adds(march_entry(2, 9, 100, 3))]
}

test "so does a part with a stray separator, which would leave the total short" {
  text = each(
    "today 9:00,B,600,30\ntoday 10:00,B,1,400,20",
    "{report_header}\ntoday,B,Mobile,600,30,5%\ntoday,B,Desktop,1,400,20,1%",
    "{report_header}\ntoday,B,Mobile,600,30,5%\ntoday,B,Tablet, large,400,20,5%",
  )
  expect effects(small_board(), text)
    == [:skipped(:other_part_skipped), :skipped(:unknown_headline)]
}

test "but other words that only begin like a card's take nothing with them" {
  other = each("today,Bread, or toast,9,1", "today 9:00,Bread, at last,9,1")
  var board = small_board()
  board.start(board.add_draft("Bread"), usual_plan)
  expect changes(lines_for(board, "today,Bread,100,3\n{other}")) == [march_entry(5, 9, 100, 3)]
}

test "a stray separator's row is for the longest headline that it begins with" {
  board = board_of("Warm bread", "Warm bread, at last")
  (stray, other) = each(("Warm bread", 2), ("warm bread, at last", 1))
  text = "today 9:00,{stray},1,400,56\ntoday 15:00,A,300,12\ntoday 15:00,B,300,12"
  expect changes(lines_for(board, text)) == [march_entry(other, 9, 300, 12)]
}

test "an old wording's rows never reach the new one" {
  var board = small_board()
  _ = board.reword(2, "Warm Bread", march(8))
  expect effects(board, "today,Warm bread,100,3\ntoday,B,100,3\nyesterday,Warm Bread,100,3")
    == [:skipped(:not_running(2)), :skipped(:not_running(2)), :skipped(:before_edit(march(9)))]
  expect effects(board, "today,warm bread,100,3") == [:skipped(:several_headlines)]
}

test "an old wording's rows don't reach the new one once no card has the old words" {
  var board = small_board()
  id = each(1, 2)
  (old_words, new_words) = (copy board.cards[id].words, board.cards[id].words.upper_ascii())

  // A favorite with no counts yet is edited in place, and a challenger's old card can be deleted.
  edited = board.reword(id, Words(new_words), march(8))
  if edited != id { board.delete(id) }
  expect effects(board, "today,{old_words},900,90\ntoday,{new_words},90,9")
    == [:skipped(:not_quite_edited_words(edited)), :adds(march_entry(edited, 9, 90, 9))]
}

test "a headline that's all in quotes gets its own rows, and its edit without them doesn't" {
  var board = small_board()
  quoted = board.add_draft(`"Best loaf ever"`)
  board.start(quoted, usual_plan)
  row = "today\t\"Best loaf ever\"\t900\t90"
  before = effects(board, row)
  _ = board.reword(quoted, "Best loaf ever", march(9))
  expect (before, effects(board, row))
    == ([:adds(march_entry(quoted, 9, 900, 90))], [:skipped(:several_headlines)])
}

test "a headline of nothing but quotes isn't taken for an empty cell" {
  expect effects(board_of("Rye", `""`), "today\t\"\"\t900\t90")
    == [:adds(march_entry(2, 9, 900, 90))]
}

test "two running cards with the same words need their letters" {
  var board = small_board()
  board.start(board.add_draft("Warm bread"), usual_plan)
  expect effects(board, "today,Warm bread,100,3\ntoday,E,100,3")
    == [:skipped(:several_headlines), :adds(march_entry(5, 9, 100, 3))]
}

test "a typed row goes to its own card, even if another card's words are its letter" {
  var board = small_board()
  _ = board.reword(1, "B", march(9))
  row = Row { line: 1, date: "today", headline: "B", views: "100", clicks: "3", id: 2 }
  lines = review(board, Batch([row], reader))
  expect changes(lines) == [march_entry(2, 9, 100, 3)]
}

test "a name is matched exactly, from its first day" {
  var board = small_board()
  board.give_name("Ad 2", 2, march(9))
  expect effects(board, "today, Ad 2 ,100,3") == [:adds(march_entry(2, 9, 100, 3))]
  expect effects(board, "{each("today,ad 2", "today,Ad  2", "yesterday,Ad 2")},100,3")
    == [:skipped(:unknown_headline)]
}

test "a card's words come before a name, and a name before a letter or other capitals" {
  var board = small_board()
  for name in ["A", "FRESH BREAD", "Rye"] { board.give_name(name, 2, march(9)) }
  board.add_draft("Rye")
  name = each("A", "FRESH BREAD")
  expect effects(board, "today,{name},100,3\nyesterday,{name},90,3\ntoday,Rye,9,1") == [
    :adds(march_entry(2, 9, 100, 3)), :adds(march_entry(1, 8, 90, 3)), :skipped(:not_running(5)),
  ]
}

test "the days of a removed name or a deleted card go to no earlier card, and to no letter" {
  var board = small_board()
  name = each("Ad", "A")
  board.give_name(Name(name), 1, march(1))
  board.give_name(Name(name), 2, march(9))
  if each(false, true) { board.delete(2) } else { board.remove_name(name, 2) }
  expect effects(board, "yesterday,{name},100,3\ntoday,{name},100,3")
    == [:adds(march_entry(1, 8, 100, 3)), :skipped(:name_has_no_card)]
}
