// The board's four columns.
import icons { Icon }
import ./card { Stage, tidy }
import ./card_face { CardFace }
import ./store

pub view Columns() {
  <div class="board">
    for stage in Stage.all key stage {
      cards = store.workspace.column(stage)
      <section data-stage={stage.name} aria-label={stage.label}>
        <header><h2>{stage.label}</h2><span class="note tally">"{cards.size}"</span></header>
        if stage == :draft { <NewDraft/> }
        <ul class="cards">
          for card in cards { <li><CardFace card={card}/></li> }
        </ul>
      </section>
    }
  </div>
}

view NewDraft() {
  var typed = ""

  fn add() {
    words = tidy(@typed) else return
    _ = store.change(it => it.board.add_draft(words))
    @typed = ""
  }

  <form class="new-draft" on.submit={add()}>
    <input aria-label="New headline" placeholder="Write a headline…" value={edit @typed}/>
    <button class="icon" aria-label="Add draft" disabled={tidy(@typed) is none}>
      <Icon name={icons.plus}/>
    </button>
  </form>
}
