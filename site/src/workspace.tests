import ./fixtures { march, record, small_board }

fn letters(workspace: Workspace, stage: Stage) -> Text {
  workspace.column(stage).map(card => card.letter()).join("")
}

test "new drafts come on top, and stay where they're put" {
  var workspace = Workspace { board: small_board() }
  expect letters(workspace, :draft) == "DC"
  workspace.place(4, :bottom)
  workspace.board.add_draft("Crumpets")
  expect letters(workspace, :draft) == "ECD"
  workspace.place(5, :above(4))
  expect letters(workspace, :draft) == "CED"
  workspace.place(4, :top)
  expect letters(workspace, :draft) == "DCE"
}

test "the favorite heads the kept cards" {
  var workspace = Workspace { board: small_board() }
  workspace.board.keep(2)
  workspace.place(1, :top)
  expect letters(workspace, :kept) == "BA"
}

fn words_for(ids: [CardId]) -> Map<CardId, Words> { Map.of(ids, id => (id, Words("Rye {id}"))) }

test "cards that are edited together each go the way that their own edit would" {
  var workspace = Workspace { board: small_board() }
  record(edit workspace.board, 1, [(1, 500, 50)])
  workspace.board.set_places(1)
  workspace.reword_all(words_for([1, 2, 4]), march(9))
  expect Stage.all.map(stage => letters(workspace, stage)) == ["EDC", "F", "A", "B"]
  cards = workspace.board.cards.values()
  expect cards.map(card => card.words)
    == ["Fresh bread", "Warm bread", "Bread, at last", "Rye 4", "Rye 1", "Rye 2"]
  expect cards.map(card => card.edit_starts_on?.day) == [none, none, none, 9, 10, 10]
}

test "if one of them has gone, none is edited" {
  var workspace = Workspace { board: small_board() }
  expect workspace.reword_all(words_for([2, 5]), march(9)) fails :no_such_card
  expect workspace == Workspace { board: small_board() }
}
