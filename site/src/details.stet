// All the evidence about one card.
import icons { Icon }
import widgets/dialog
import ./card { Card }
import ./card_face { Letter }
import ./card_names { CardNames }
import ./charts { HistoryChart, RatesChart }
import ./comparison { Comparison }
import ./day_table { DayTable }
import ./gauges { AdviceBadge, LiftGauge, SampleGauge, how_views_count }
import ./ledger { ledger }
import ./overlay
import ./standing { comparison_for, rival_of }
import ./store
import ./wording

pub view Details(card: Card) {
  live comparison = comparison_for(store.board, card)
  live rival = if card.plan is none { none } else { rival_of(store.board, card) }
  live days = ledger(store.board, card)

  <dialog.Sheet side={:right} aria-label="The evidence" class="details" on.close={overlay.close()}>
    <header>
      <div class="pairing">
        <h2 class="headline"><Letter card={card}/>{card.words}</h2>
        if @rival is some(other) {
          <p class="against">
            <span class="note">"against"</span><Letter card={other}/>{other.words}
          </p>
        }
      </div>
      <button class="ghost icon" aria-label="Close" on.click={overlay.close()}>
        <Icon name={icons.x}/>
      </button>
    </header>
    if @comparison is some(comparison) and @rival is some(other) {
      <Summary card={card} comparison={comparison} rival={other.letter()}/>
      if comparison.days.size > 1 {
        <section class="history">
          <h3>"How it looked along the way"</h3>
          <p class="note">
            "The lift after each day of the sample, inside its 95% range. Early swings are mostly luck."
          </p>
          <HistoryChart comparison={comparison} rival={other.letter()}/>
        </section>
      }
      if not @days.is_empty() {
        <section class="daily-rates">
          <h3>"Each day's click rate"</h3>
          <p class="note">
            <b class="own">"● {card.letter()}"</b> " and " <b class="rival">"● {other.letter()}"</b>
            ". A shaded day isn't compared, because only one of them ran or it's after the sample."
          </p>
          <RatesChart days={@days}/>
        </section>
      }
    }
    <CardNames card={card}/>
    if @days.is_empty() {
      <p class="note">"It has no counts yet."</p>
    } else {
      <section>
        <h3>"Daily counts"</h3>
        <DayTable
          days={@days}
          own={card.letter()}
          rival={@rival?.letter()}
          comparison={@comparison}
        />
      </section>
    }
  </dialog.Sheet>
}

view Summary(card: Card, comparison: Comparison, rival: Str) {
  <section class="summary">
    <p class="verdict">
      if card.stage == :testing {
        <AdviceBadge advice={comparison.finding().advice}/>
        {wording.reason(comparison, rival)}
      } else {
        {wording.trial_outcome(store.board, card)}
      }
    </p>
    <LiftGauge comparison={comparison} rival={rival}/>
    <SampleGauge comparison={comparison}/>
    <p class="note">{how_views_count}</p>
  </section>
}
