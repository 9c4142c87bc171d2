// Asks for a trial's sample size, before it has any results.
import locale
import time { Date }
import widgets/dialog
import ./card { Card }
import ./counts { Total }
import ./moves
import ./overlay
import ./pace
import ./places { Slowdown }
import ./plan { Days, Plan, Sample, views_to_find }
import ./store
import ./wording { days_text }
import ./workspace { Spot }

type Percent = F64 where 0.0 < it < 100.0, "Give a percentage between 0 and 100."

const lifts_offered = [10, 20, 30, 50]
const usual_lift = 20

pub view PlanDialog(card: Card, spot: Spot) {
  var usual_percent: Percent? = favorite_percent()
  var daily_views: Sample? = Sample.of(store.daily_views else 0)

  // With no lift chosen, the person gives the sample themselves.
  var chosen_lift: Int? = usual_lift
  var own_sample: Sample? = none
  var days: Days? = 7
  var first_day: Date? = card.soonest_day(store.today)

  live sample = if @chosen_lift is some(lift) { sample_for(lift) } else { @own_sample }

  fn sample_for(lift: Int) -> Sample? {
    views_to_find(try @usual_percent / 100.0, F64(lift) / 100.0)
  }

  fn duration_of(views: Sample) -> Text? {
    running = pace.running_count(store.board) + 1
    "about {days_text(pace.days_needed(views, try @days, try @daily_views, running))}"
  }

  fn planned() -> Plan? {
    Plan { first_day: try @first_day, views: try @sample, days: try @days }
  }

  fn start() {
    plan = planned() else return
    moves.start(card, plan, spot)
    overlay.close()
  }

  <dialog.AlertDialog aria-label="Plan a trial" class="planning" on.close={overlay.close()}>
    <form on.submit={start()}>
      <hgroup>
        <p class="eyebrow">
          "Plan a trial against {store.board.favorite()?.letter() else "the favorite"}"
        </p>
        <h2 class="headline">{card.words}</h2>
      </hgroup>
      <div class="pair">
        <label>
          "Usual click rate, in %"
          <input
            inputmode="decimal"
            required={@chosen_lift is not none}
            value={edit @usual_percent}
          />
        </label>
        <label>
          "Views a day, if you know" <input inputmode="numeric" value={edit @daily_views}/>
        </label>
      </div>
      <fieldset>
        <legend>"The smallest lift that you'd hate to miss"</legend>
        <div class="choices">
          for lift in lifts_offered {
            <Choice
              title="+{lift}%"
              is_chosen={@chosen_lift == lift}
              on.choose={@chosen_lift = lift}
            >
              if sample_for(lift) is some(views) {
                <span>"{views.with_commas()} views"</span>
                if duration_of(views) is some(duration) { <span class="note">{duration}</span> }
              }
            </Choice>
          }
          <Choice title="Other" is_chosen={@chosen_lift is none} on.choose={@chosen_lift = none}>
            <span class="note">"Set the views yourself"</span>
          </Choice>
        </div>
      </fieldset>
      if @chosen_lift is none {
        <label>
          "Views for each headline" <input inputmode="numeric" required value={edit @own_sample}/>
        </label>
      }
      <div class="pair">
        <label>
          "Shared days, at least" <input inputmode="numeric" required value={edit @days}/>
        </label>
        <label>
          "First day"
          <input
            type="date"
            required
            min={card.edit_starts_on.map(day => "{day}")}
            max="{card.soonest_day(store.today)}"
            value={edit @first_day}
          />
        </label>
      </div>
      if card.edit_starts_on is some(day)
          and @first_day is some(first)
          and not card.had_words_on(first) {
        <p class="danger too-early" role="status">
          "These words were edited, so their trial can't begin before {locale.date(day)}."
        </p>
      }
      <Slowdown newcomer="This challenger" daily_views={@daily_views}/>
      <Promise plan={planned()}/>
      <footer>
        <button type="button" on.click={overlay.close()}>"Cancel"</button>
        <button class="primary" disabled={planned() is none}>"Start the trial"</button>
      </footer>
    </form>
  </dialog.AlertDialog>
}

view Choice(title: Str, is_chosen: Bool, on.choose, children: view()) {
  <label class="choice">
    <input
      type="radio"
      name="lift"
      aria-label={title}
      autofocus={is_chosen}
      checked={is_chosen}
      on.change={on.choose()}
    />
    <strong>{title}</strong>
    children()
  </label>
}

view Promise(plan: Plan?) {
  <p class="promise" role="status">
    if plan is some(it) {
      "No winner until both headlines have " <strong>"{it.views.with_commas()} views"</strong>
      " side by side, over at least "
      <strong>{it.days.with_noun("shared day", "shared days")}</strong>
      ". A day counts only the smaller of their views. This can't be changed later."
    } else {
      "Fill in the plan to see its sample. A lift can't take the click rate past 100%."
    }
  </p>
}

// A favorite that has no clicks yet gives a guess to start from.
fn favorite_percent() -> Percent {
  rate = store.board.favorite().map(card => Total.of(card.counts.values()).rate() else 0.0) else 0.0
  Percent.of((rate * 100.0).round_to(2)) else 3.0
}
