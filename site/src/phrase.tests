import ./fixtures { small_board }

// The new words of a board's only card, if it's listed.
fn replaced(words: Words, old_phrase: Str, new_phrase: Str) -> List<Words?> {
  var board = Board()
  board.add_draft(words)
  replacements(board, old_phrase, new_phrase, Map()).map(it => it.after)
}

test "the old phrase is matched just as it's typed, even inside a word" {
  expect replaced("Clubs, clubs", "Club", "Plan") == ["Plans, clubs"]
  expect replaced("Club for Clubs", "Club ", "Plan ") == ["Plan for Clubs"]
  expect replaced("$9.50 or 9x50", "9.50", "$&") == ["$$& or 9x50"]
  expect replaced("Café 🍞 cafe", "é 🍞", "e") == ["Cafe cafe"]
}

test "matches go from left to right, and neither overlap nor take in new text" {
  expect replaced("Sooo", "oo", "a") == ["Sao"]
  expect replaced("Soooo", "oo", "o") == ["Soo"]
  expect replaced("Club Club", "Club", "Club Card") == ["Club Card Club Card"]
  expect replaced("aabb", "ab", "") == ["ab"]
}

test "the result is tidied, and may have no words" {
  expect replaced("A Club for all", "Club", each("", " \u{a0}")) == ["A for all"]
  expect replaced("Club Club", "Club", each("", " ")) == [none]
}

test "a card that wouldn't change isn't listed" {
  expect replaced("Try Crumb Club", each("", " ", "Rye", "Crumb  Club"), "x").is_empty()
  expect replaced("Try Crumb Club", "Crumb", each("Crumb", " Crumb  ")).is_empty()
  expect replaced("Untidy  words", "Rye", "x").is_empty()
}

test "cards are listed by letter, and start checked unless they're retired" {
  var board = small_board()
  board.add_draft("Last bread")
  board.add_draft("More bread")
  board.delete(3)
  board.retire(2)
  shown = replacements(board, "bread", "rye", Map())
  expect shown.map(it => (it.id, it.is_checked)) == [(1, true), (2, false), (5, true), (6, true)]
}

test "only checked cards are saved, and one with no words never is" {
  var board = small_board(), choices = Map<CardId, Bool>()
  board.retire(2)
  choices[1] = false
  choices[2] = true
  choices[4] = true
  choices[board.add_draft("bread")] = true
  shown = replacements(board, "bread", "", choices)
  expect shown.map(it => (it.id, it.is_checked)) == [(1, false), (2, true), (5, false)]
  expect checked_words(shown).map((id, words) => "{id} {words}") == ["2 Warm"]
}
