import ./board { Board }
import ./card { letter_for }
import ./fixtures { march, small_board }

// The letter that "Ad" means on each of March's first days. It's - for no card, and . for no name.
fn meanings(board: Board) -> Text {
  march(1)
    .through(march(8))
    .map(day => match meaning(board.namings, "Ad", day) {
      :not_a_name => "."
      :no_card => "-"
      :card(id) => letter_for(id)
    })
    .join("")
}

test "a name means its new card from the new day on, and earlier days keep their meaning" {
  var board = small_board()
  board.give_name("Ad", 1, march(2))
  board.give_name("Ad", 2, march(5))
  expect meanings(board) == ".AAABBBB"
  board.give_name("Ad", 1, march(7))
  expect meanings(board) == ".AAABBAA"
  board.give_name("Ad", 2, march(3))
  expect meanings(board) == ".ABBBBBB"
  board.remove_name("Ad", 2)
  expect meanings(board) == ".A------"
}

test "only a running card takes a name, and no card's words are one" {
  var board = small_board()
  expect board.give_name("Ad", 3, march(1)) fails :not_running
  expect board.give_name(
    each("Fresh bread", "Warm  bread", "Toast"),
    2,
    march(1),
  ) fails :name_is_words
  expect board == small_board()
}

test "an edited challenger passes on just the days that were its own" {
  var board = small_board()
  board.give_name("Ad", 2, march(1))
  board.give_name("Ad", 1, march(7))
  _ = board.reword(board.reword(2, "Rye", march(3)), "Dark rye", march(4))
  expect meanings(board) == "BBBEFFAA"
}

test "no other edit or copy gets a name" {
  var board = small_board()
  board.give_name("Ad", 2, march(1))
  board.copy_as_draft(2)
  match each(0..3) {
    0 => board.keep(2)
    1 => board.return_to_drafts(2)
    else => board.retire(2)
  }

  expect board.reword(2, "Rye", march(3)) == 6 and meanings(board) == "BBBBBBBB"
}

test "a saved board isn't read if a name is for a card that has yet to be made" {
  var board = small_board()
  board.give_name("Ad", 2, march(1))
  saved = json.encode(board)
  expect json.try_decode<Board>(saved) == board
  expect json.try_decode<Board>(saved.replace(`"card":2`, `"card":5`)) is none
}

type EarlyDay = Int where 1 <= it <= 6
type FewCards = Int where 1 <= it <= 3

test "a name's periods hold each of its days once, and a card lists it if any are its own" (
  given: List<(Bool, EarlyDay, FewCards?)>,
) {
  namings = given.map(((is_ad, day, card)) => Naming {
    name: if is_ad { "Ad" } else { "Other" },
    first_day: march(day),
    card: card.map(id => CardId(id)),
  })

  (found, days) = (periods(namings, "Ad"), march(1).through(march(8)))
  for day in days {
    meant = meaning(namings, "Ad", day)
    expect found.filter(it => it.first_day <= day <= (it.last_day else day)).map(it => it.meaning)
      == if meant == :not_a_name { [] } else { [meant] }
  }

  expect found.all(it => it.first_day <= (it.last_day else it.first_day))
  expect names_of(namings, 1).has("Ad") == days.any(day => meaning(namings, "Ad", day) == :card(1))
}
