// Takes one day's counts, typed beside each running headline.
import time { Date }
import ./batch { Batch }
import ./card { Card, CardId, Words }
import ./counts_footer { CountsFooter }
import ./day_fields { DayFields, Typed }
import ./intake { review }
import ./moves
import ./sheet { Row }
import ./store

// These outlive the dialog, so that closing it doesn't lose a day's typing.
var date: Date? = none

// Another tab can edit a card meanwhile, and what's typed belongs to the words that it was for.
var typed = Map<(CardId, Words), Typed>()

fn typed_for(card: Card) -> Typed { @typed.get((card.id, card.words)) else Typed {} }

pub view DayForm(on.cancel) {
  live cards = store.workspace.running()

  // Counts that were left unsaved keep their day.
  task start_afresh {
    if @cards.all(card => typed_for(card).is_blank()) {
      @typed.clear()
      @date = store.today.plus_days(-1)
    }
  }

  // A headline whose fields are both blank didn't run, and gets no row.
  live rows = @cards.filter(card => not typed_for(card).is_blank()).map(card => Row {
    line: 1,
    id: card.id,
    date: @date.map(day => "{day}") else "",
    headline: card.letter(),
    views: typed_for(card).views,
    clicks: typed_for(card).clicks,
  })

  live lines = review(store.board, Batch(@rows, store.calendar))

  <form on.submit={if moves.save_counts(@lines) { @typed.clear() }}>
    <label class="day">
      "Day" <input type="date" required max="{store.today}" value={edit @date}/>
    </label>
    <div>
      for card in @cards {
        <DayFields
          card={card}
          typed={typed_for(card)}
          date={@date}
          effect={@lines.first_where(line => line.row.id == card.id)?.effect}
          on.retype={@typed[(card.id, card.words)] = value}
        />
      }
    </div>
    <p class="note">
      "Skip any headline that didn't run. To clear a saved day, give it 0 views and 0 clicks."
    </p>
    <CountsFooter lines={@lines} on.cancel={on.cancel()}/>
  </form>
}
