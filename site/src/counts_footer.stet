// The foot of either form for counts, which says how many rows will be saved and skipped.
import ./effect_wording { what_is_saved }
import ./intake { Line }
import ./saving { rows_to_save }

pub view CountsFooter(lines: List<Line>, has_choices: Bool = false, on.cancel) {
  live saved = rows_to_save(lines)
  live skipped = lines.count(line => line.effect is :skipped(_))

  <footer>
    <p class="danger skipped" role="status">
      if @skipped > 0 { "{@skipped.with_noun("row", "rows")} will be skipped." }
    </p>
    <button type="button" on.click={on.cancel()}>"Cancel"</button>
    <button class="primary" disabled={@saved == 0 and not has_choices}>
      "Save {what_is_saved(@saved, has_choices)}"
    </button>
  </footer>
}
