// Backs up the board, or replaces it with another. Undo brings back one that's replaced.
import browser
import icons { Icon }
import json
import uploads
import widgets/dialog
import widgets/menus { Menu, MenuItem }
import widgets/toasts
import ./board { Board }
import ./example
import ./overlay
import ./question { ask }
import ./store
import ./workspace { Workspace }

pub view BoardMenu() {
  <Menu aria-label="Board menu" class="ghost icon">
    view label() { <Icon name={icons.ellipsis_vertical}/> }
    <MenuItem on.click={overlay.open(:replacing)}>"Replace a phrase"</MenuItem>
    <MenuItem on.click={overlay.open(:backups)}>"Back up or restore"</MenuItem>
    <MenuItem on.click={replace_with(Workspace { board: Board() })}>
      "Start an empty board"
    </MenuItem>
    <MenuItem on.click={replace_with(example.workspace(store.today))}>"Show the example"</MenuItem>
  </Menu>
}

pub view ExampleNotice() {
  if not store.workspace.is_example { return }
  <aside>
    <p>
      if store.is_unreadable {
        <strong class="danger">
          "Your saved board couldn't be read. Open a backup if you have one. "
        </strong>
      }
      <strong>"Don't crown a headline after one lucky afternoon."</strong>
      " This example has made-up numbers. Drag a draft into Testing, add a day's counts, or look at the evidence for E."
    </p>
    <button on.click={replace_with(Workspace { board: Board() })}>"Start my own board"</button>
  </aside>
}

pub view BackupDialog() {
  <dialog.Dialog aria-label="Back up or restore" on.close={overlay.close()}>
    <h2 class="headline">"Back up or restore"</h2>
    <p>
      "The board is saved in this browser alone. A backup keeps it safe, or takes it to a colleague."
    </p>
    <footer>
      <button on.click={overlay.close()}>"Close"</button>
      <uploads.FileButton
        accept=".json"
        multiple={false}
        on.files={for file in value { restore(file) }}
      >
        "Open a backup"
      </uploads.FileButton>
      <button class="primary" on.click={download()}>"Download a backup"</button>
    </footer>
  </dialog.Dialog>
}

fn download() {
  Files.download(File([json.encode(store.workspace)], "headlines-{store.today}.json"))
}

action restore(file: File) {
  skip if running

  text = await Files.read_text(file) else ""
  if json.try_decode<Workspace>(text) is some(restored) {
    overlay.close()
    replace_with(restored)
  } else {
    toasts.show("That file isn't a backup of a board, or it's damaged.", kind: :error)
  }
}

action replace_with(next: Workspace) {
  skip if running

  if store.has_own_work {
    detail = "Its cards and counts will be gone once you leave this page, unless you have a backup."
    if not await ask("Replace this board?", detail, "Replace it", is_destructive: true) { return }
  }

  store.change(it => it = copy next)
}
