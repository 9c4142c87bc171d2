// The fields for typing one running headline's counts.
import time { Date }
import ./card { Card }
import ./card_face { Letter }
import ./effect_wording { effect_text }
import ./intake { Effect }
import ./store

pub data Typed { views: Text = "", clicks: Text = "" }

pub fn Typed.is_blank(self) -> Bool { @views.is_blank() and @clicks.is_blank() }

// What's already saved for the day shows as a placeholder.
pub view DayFields(card: Card, typed: Typed, date: Date?, effect: Effect?, on.retype: Typed) {
  live letter = card.letter()
  live saved = if date is some(day) { card.counts.get(day) } else { none }

  <div class="day-fields">
    <span class="name"><Letter card={card}/>{card.words}</span>
    <input
      aria-label="Views of {@letter}"
      inputmode="numeric"
      placeholder={@saved.map(it => "{it.views}") else "Views"}
      value={typed.views}
      on.input={on.retype(Typed { ..typed, views: value })}
    />
    <input
      aria-label="Clicks on {@letter}"
      inputmode="numeric"
      placeholder={@saved.map(it => "{it.clicks}") else "Clicks"}
      value={typed.clicks}
      on.input={on.retype(Typed { ..typed, clicks: value })}
    />
    <small class="effect" class.danger={effect is some(:skipped(_))}>
      if effect is some(it) and it is not :adds(_) { {effect_text(it, store.today)} }
    </small>
  </div>
}
