import ./fixtures { small_board }

fn letters(workspace: Workspace, stage: Stage) -> Text {
  workspace.column(stage).map(card => card.letter()).join("")
}

test "new drafts come on top, and stay where they're put" {
  var workspace = Workspace { board: small_board() }
  expect letters(workspace, :draft) == "DC"
  workspace.place(4, :bottom)
  workspace.board.add_draft("Crumpets")
  expect letters(workspace, :draft) == "ECD"
  workspace.place(5, :above(4))
  expect letters(workspace, :draft) == "CED"
  workspace.place(4, :top)
  expect letters(workspace, :draft) == "DCE"
}

test "the favorite heads the kept cards" {
  var workspace = Workspace { board: small_board() }
  workspace.board.keep(2)
  workspace.place(1, :top)
  expect letters(workspace, :kept) == "BA"
}
