// The fields for typing one running headline's counts.
import time { Date }
import ./card { Card, CardId }
import ./card_face { Letter }
import ./intake { Effect }
import ./preview { effect_text }

pub data Typed { key id: CardId, card: Card, views: Text = "", clicks: Text = "" }

// What's already saved for the day shows as a placeholder.
pub view DayFields(edit typed: Typed, date: Date?, effect: Effect?) {
  live letter = @typed.card.letter()
  live saved = if date is some(day) { @typed.card.counts.get(day) } else { none }

  <div class="day-fields">
    <span class="name"><Letter card={@typed.card}/>{@typed.card.words}</span>
    <input
      aria-label="Views of {@letter}"
      inputmode="numeric"
      placeholder={@saved.map(it => "{it.views}") else "Views"}
      value={edit @typed.views}
    />
    <input
      aria-label="Clicks on {@letter}"
      inputmode="numeric"
      placeholder={@saved.map(it => "{it.clicks}") else "Clicks"}
      value={edit @typed.clicks}
    />
    <small class="effect" class.danger={effect is some(:skipped(_))}>
      if effect is some(it) and it is not :adds(_) { {effect_text(it)} }
    </small>
  </div>
}
