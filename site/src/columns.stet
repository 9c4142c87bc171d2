// The board's four columns.
import icons { Icon }
import extra/sortable
import ./card { CardId, Stage, tidy }
import ./card_face { CardFace }
import ./moves
import ./places { PlaceStepper, Slowdown }
import ./store
import ./workspace { Spot }

pub view Columns() {
  live lists = Stage.all.map(stage => store.workspace.column(stage))
  live dragging = sortable.board(@lists, card => card.id, card => card.words, on.move: drop(value))

  <div class="board">
    for index, stage in Stage.all key stage {
      <section data-stage={stage.name} aria-label={stage.label}>
        <header>
          <h2>{stage.label}</h2>
          if stage == :testing {
            <PlaceStepper/>
          } else {
            <span class="note tally">"{@lists[index].size}"</span>
          }
        </header>
        if stage == :draft { <NewDraft/> }
        <div class="drop-area">
          <sortable.Column
            board={@dragging}
            index={index}
            label="Cards in {stage.label}"
            class="cards"
            data-free={if stage == :testing { free_places_text() } else { none }}
          >
            view row(card) { <CardFace card={card}/> }
          </sortable.Column>
          if @lists[index].is_empty() { <p class="note hint">{hint_for(stage)}</p> }
        </div>
        if stage == :testing and not @lists[index].is_empty() {
          <Slowdown newcomer="One more challenger" daily_views={store.daily_views}/>
        }
      </section>
    }
  </div>
}

// The style sheet draws this inside the list, where a card can be dropped on it.
fn free_places_text() -> Text? {
  free = store.board.free_places()
  if 0 < free < store.board.places { free.with_noun("free place", "free places") } else { none }
}

fn drop(move: sortable.Move<CardId>) {
  spot = if move.before is some(other) { Spot.above(other) } else { Spot.bottom }
  moves.move(move.id, Stage.all[move.to.list], spot: spot)
}

table hint_for(stage: Stage) -> Str {
  :draft   => "Write the headline that you run now, and some that might beat it."
  :testing => "Drag a draft here to run it against the favorite."
  :kept    => "Drag the headline that you run now here. It becomes the favorite."
  :retired => "Headlines that didn't win rest here, with their results."
}

view NewDraft() {
  var typed = ""

  fn add() {
    words = tidy(@typed) else return
    _ = store.change(it => it.board.add_draft(words))
    @typed = ""
  }

  <form class="new-draft" on.submit={add()}>
    <input aria-label="New headline" placeholder="Write a headline…" value={edit @typed}/>
    <button class="icon" aria-label="Add draft" disabled={tidy(@typed) is none}>
      <Icon name={icons.plus}/>
    </button>
  </form>
}
