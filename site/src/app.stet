// Headline Trial Board. README.md says which file has what.
import widgets/dialog
import widgets/shortcuts
import widgets/toasts
import widgets/tooltips
import ./board_menu { BackupDialog, ExampleNotice }
import ./columns { Columns }
import ./counts_dialog { CountsDialog }
import ./details { Details }
import ./masthead { Masthead }
import ./overlay
import ./phrase_dialog { PhraseDialog }
import ./plan_dialog { PlanDialog }
import ./primer { Primer }
import ./reword_dialog { RewordDialog }
import ./store
import ./timeline { Timeline }

type Command = undo | redo

const commands = [
  shortcuts.Command { id: Command.undo, label: "Undo", keys: "mod+z" },
  shortcuts.Command { id: Command.redo, label: "Redo", keys: "mod+shift+z" },
]

view Page() {
  var listener = shortcuts.Listener()

  <div
    class="page"
    on.paste={
      if event.in_text_field or overlay.current is not none { return }
      event.prevent_default()
      counts_dialog.open_with(event.text)
    }
    on.keydown={
      command = @listener.press(event, commands) else return
      match command {
        :undo => store.undo()
        :redo => store.redo()
      }
    }
  >
    <Masthead/>
    <ExampleNotice/>
    <main><Columns/><Timeline/></main>
    <Primer/>
    <OpenDialog/>
    <dialog.ConfirmDialog/>
    <toasts.ToastList/>
    <tooltips.Tooltips/>
  </div>
}

view OpenDialog() {
  if overlay.current == :counts { <CountsDialog/> }

  if overlay.current == :backups { <BackupDialog/> }

  if overlay.current == :replacing { <PhraseDialog/> }

  card = overlay.card else return

  match overlay.current {
    some(:planning(_, spot)) => <PlanDialog key={card.id} card={card} spot={spot}/>
    some(:rewording(_)) => <RewordDialog key={card.id} card={card}/>
    some(:details(_)) => <Details card={card}/>
    some(:counts | :backups | :replacing) | none => {}
  }
}
