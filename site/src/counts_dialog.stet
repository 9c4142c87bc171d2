// Takes in daily views and clicks, by either of two forms.
import widgets/dialog
import widgets/tabs
import ./day_form { DayForm }
import ./overlay
import ./paste_form { PasteForm }
import ./store

table Way | label: Str {
  paste   | "Paste rows"
  one_day | "Type one day"
}

var way = Way.paste

pub fn open_with(text: Str) {
  paste_form.start_with(text)
  @way = :paste
  overlay.open(:counts)
}

fn cancel() {
  paste_form.drop_choices()
  overlay.close()
}

pub view CountsDialog() {
  <dialog.Dialog aria-label="Add counts" class="counts" on.close={overlay.close()}>
    <h2 class="headline">"Add counts"</h2>
    if store.board.favorite() is none {
      <p>"Nothing is running yet. Move the headline that you run now to Kept, and come back."</p>
      <footer><button on.click={overlay.close()}>"Close"</button></footer>
    } else {
      <tabs.Tabs
        id="ways"
        aria-label="Ways to add counts"
        items={Way.all}
        selected={@way}
        on.select={@way = value}
      >
        view label(choice) { {choice.label} }
      </tabs.Tabs>
      <tabs.Panel id="ways">
        // Both stay drawn, so that a look at one doesn't lose what was typed in the other.
        <div hidden={@way != :paste}><PasteForm on.cancel={cancel()}/></div>
        <div hidden={@way != :one_day}><DayForm on.cancel={cancel()}/></div>
      </tabs.Panel>
    }
  </dialog.Dialog>
}
