// The top of the page.
import icons { Icon }
import ./board_menu { BoardMenu }
import ./overlay
import ./store

pub view Masthead() {
  fn rename(name: Str) {
    tidied = "{name.trim()}"
    store.change(it => it.name = copy tidied)
  }

  <header>
    <div class="titles">
      <h1 class="eyebrow">"Headline Trial Board"</h1>
      <input
        aria-label="Board name"
        placeholder="Name this board"
        value={store.workspace.name}
        on.change={rename(value)}
      />
    </div>
    <div class="tools">
      <button
        class="ghost icon"
        aria-label="Undo"
        data-tip="Undo"
        disabled={not store.can_undo}
        on.click={store.undo()}
      >
        <Icon name={icons.undo_2}/>
      </button>
      <button
        class="ghost icon"
        aria-label="Redo"
        data-tip="Redo"
        disabled={not store.can_redo}
        on.click={store.redo()}
      >
        <Icon name={icons.redo_2}/>
      </button>
      <BoardMenu/>
      <button class="primary" on.click={overlay.open(:counts)}>
        <Icon name={icons.clipboard_paste}/>"Add counts"
      </button>
    </div>
  </header>
}
