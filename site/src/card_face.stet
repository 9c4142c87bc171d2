// A card as it looks on the board.
import icons { Icon }
import locale
import ./card { Card }
import ./card_menu { CardMenu }
import ./counts { Total }
import ./gauges { AdviceBadge, LiftGauge, SampleGauge }
import ./ledger { ledger }
import ./moves
import ./names { names_of }
import ./overlay
import ./pace
import ./standing { advice_for, comparison_for, rival_of }
import ./store
import ./wording

pub view CardFace(card: Card) {
  live is_favorite = store.board.favorite_id == card.id

  <article data-card={card.letter()} class.favorite={@is_favorite}>
    <header>
      <Letter card={card}/>
      if @is_favorite {
        <span class="eyebrow crown"><Icon name={icons.crown}/>"Favorite"</span>
      }
      if not @is_favorite and card.stage == :kept { <span class="note">"Past favorite"</span> }
      if card.stage == :testing and advice_for(store.board, card.id) is some(advice) {
        <AdviceBadge advice={advice}/>
      }
      <CardMenu card={card}/>
    </header>
    <h3 class="headline">{card.words}</h3>
    if @is_favorite {
      <FavoriteBody card={card}/>
    } else if card.stage == :testing {
      <ChallengerBody card={card}/>
    } else {
      if wording.story(store.board, card) is some(story) {
        <p class="note story">{story}</p>
        <DaysAfterSample card={card}/>
      }
      <EvidenceButton card={card}/>
    }
  </article>
}

view ChallengerBody(card: Card) {
  comparison = comparison_for(store.board, card) else return
  rival = rival_of(store.board, card)?.letter() else return

  if store.today < comparison.plan.first_day {
    <p class="note begins">"Its trial begins on {locale.date(comparison.plan.first_day)}."</p>
  }
  <LiftGauge comparison={comparison} rival={rival}/>

  running = pace.running_count(store.board)
  days_left = store.daily_views.map(views => pace.days_left(comparison, views, running))

  left_out = ledger(store.board, card).count(day => day.use == :left_out)

  <SampleGauge comparison={comparison} days_left={days_left} days_left_out={left_out}/>
  <DaysAfterSample card={card}/>
  <footer>
    <p class="reason">{wording.reason(comparison, rival)}</p>
    <div class="buttons">
      <EvidenceButton card={card}/>
      match comparison.finding().advice {
        :keep => <button class="small" on.click={moves.move(card.id, :kept)}>
          "Keep {card.letter()}"
        </button>
        :retire => <button class="small" on.click={moves.move(card.id, :retired)}>
          "Retire {card.letter()}"
        </button>
        :carry_on => {}
      }
    </div>
  </footer>
}

view FavoriteBody(card: Card) {
  live total = Total.of(card.counts.values())

  if card.plan is not none {
    <p class="note story">{wording.trial_outcome(store.board, card)}</p>
  }
  <p class="note record">
    if card.counts.is_empty() {
      "It has no counts yet."
    } else if card.counts.size == 1 {
      "{wording.rate_text(@total)} clicked, on the one day that it has run."
    } else {
      "{wording.rate_text(@total)} clicked, over all {wording.days_text(card.counts.size)} that it has run."
    }
  </p>
  <EvidenceButton card={card}/>
  <footer>
    if advice_for(store.board, card.id) is some(advice) { <AdviceBadge advice={advice}/> }
    <p class="reason">{wording.favorite_reason(store.board, card)}</p>
  </footer>
}

view DaysAfterSample(card: Card) {
  live days = ledger(store.board, card).count(day => day.use == :after_sample)

  if @days > 0 {
    <p class="note after-sample">
      "Its result doesn't count {wording.days_text(@days)} after the sample."
    </p>
  }
}

view EvidenceButton(card: Card) {
  if card.counts.is_empty() and names_of(store.board.namings, card.id).is_empty() { return }
  <button
    class="link evidence"
    aria-label="Evidence for {card.letter()}"
    on.click={overlay.open(:details(card.id))}
  >
    <Icon name={icons.chart_line}/>"Evidence"
  </button>
}

pub view Letter(card: Card) {
  <span
    class="letter"
    class.favorite={store.board.favorite_id == card.id}
    class.challenger={card.stage == :testing}
  >
    {card.letter()}
  </span>
}
