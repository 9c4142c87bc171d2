// Headline Trial Board. README.md says which file has what.
import widgets/dialog
import widgets/toasts
import widgets/tooltips
import ./columns { Columns }

view Page() {
  <div class="page">
    <h1>"Headline Trial Board"</h1>
    <main><Columns/></main>
    <dialog.ConfirmDialog/>
    <toasts.ToastList/>
    <tooltips.Tooltips/>
  </div>
}
