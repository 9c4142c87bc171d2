// Shows which headlines ran on each of the last few weeks' days.
import locale
import time { Date }
import ./card { Card }
import ./card_face { Letter }
import ./store
import ./wording { percent }

const days_shown = 28

table Mark | label: Str {
  favorite | "The favorite ran"
  shared   | "Ran beside the favorite"
  alone    | "Ran without it, so left out"
  stopped  | "Has since stopped"
}

pub view Timeline() {
  live dates = List.filled_by(
    days_shown,
    index => Date.from_day_number(store.today.day_number() + index + 1 - days_shown),
  )
  live cards = store.workspace.running() + store.board.cards.values().filter(card => {
    not store.board.is_running(card) and @dates.any(date => card.counts.has(date))
  })

  if @cards.all(card => card.counts.is_empty()) { return }
  <section aria-label="Who ran when">
    <header>
      <h2>"Who ran when"</h2>
      <ul class="note">
        for mark in Mark.all {
          <li><span class="day" data-mark={mark.name}></span>{mark.label}</li>
        }
      </ul>
    </header>
    for card in @cards { <Lane card={card} dates={@dates}/> }
    <div class="lane note" aria-hidden="true">
      <div class="weeks">
        for index in 0..days_shown by 7 {
          <span>{locale.date(@dates[index], style: :month_and_day)}</span>
        }
        <span class="today">"Today"</span>
      </div>
    </div>
  </section>
}

view Lane(card: Card, dates: [Date]) {
  live days_run = dates.count(date => card.counts.has(date))

  <div class="lane" data-lane={card.letter()}>
    <p><Letter card={card}/><span class="words">{card.words}</span></p>
    <div class="days" role="img" aria-label="Ran on {@days_run} of the last {days_shown} days">
      for date in dates key date {
        <span
          class="day"
          data-mark={mark_for(card, date)?.name}
          data-tip={tip_for(card, date)}
        ></span>
      }
    </div>
  </div>
}

fn mark_for(card: Card, date: Date) -> Mark? {
  if not card.counts.has(date) { return none }
  if store.board.favorite_id == card.id { return :favorite }
  if card.stage != :testing { return :stopped }
  if (try store.board.favorite()).counts.has(date) { :shared } else { :alone }
}

fn tip_for(card: Card, date: Date) -> Text? {
  count = try card.counts.get(date)
  "{locale.date(date, style: :month_and_day)}: {percent(count.rate())} of {count.views.with_commas()} views"
}
