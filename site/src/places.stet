// The places in Testing, and what filling another would cost.
import icons { Icon }
import ./board { Places, max_places }
import ./moves
import ./pace
import ./store
import ./wording { days_text, whole_percent }

pub view PlaceStepper() {
  live places = store.board.places
  live taken = @places - store.board.free_places()

  fn change_by(step: Int) {
    wanted = Places.of(@places + step) else return
    store.change(it => it.board.set_places(wanted)) catch refusal { moves.explain(refusal) }
  }

  <span class="note tally">"{@taken} of {@places.with_noun("place", "places")}"</span>
  <div class="stepper">
    <button
      class="ghost icon small"
      aria-label="Remove a place"
      data-tip="Remove a place"
      disabled={@places <= max(1, @taken)}
      on.click={change_by(-1)}
    >
      <Icon name={icons.minus}/>
    </button>
    <button
      class="ghost icon small"
      aria-label="Add a place"
      data-tip="Add a place"
      disabled={@places == max_places}
      on.click={change_by(1)}
    >
      <Icon name={icons.plus}/>
    </button>
  </div>
}

// `newcomer` names the challenger that might be added.
pub view Slowdown(newcomer: Str, daily_views: Int?) {
  live running = pace.running_count(store.board)
  live slowdown = pace.slowdown(store.board)
  live delays = daily_views.map(views => pace.delays(store.board, views)) else []

  <div class="slowdown">
    <Icon name={icons.snail}/>
    <div>
      if @slowdown == 0.0 {
        <p class="cost">"{newcomer} would slow nothing, since no trial is waiting for views."</p>
      } else {
        <p class="cost">
          "{newcomer} would make the others' views take "
          <strong>"{whole_percent(@slowdown)} longer"</strong>
          " to come in."
        </p>
        <ul>
          for delay in @delays key delay.card.id {
            <li>
              if delay.days_with_another == delay.days_now {
                "{delay.card.letter()} would still need {days_text(delay.days_now)}."
              } else {
                "{delay.card.letter()} would need {days_text(delay.days_with_another)}, instead of {delay.days_now}."
              }
            </li>
          }
        </ul>
        if daily_views is some(views) {
          <p class="note basis">
            "That's {views.with_commas()} views a day, split evenly {@running + 1} ways instead of {@running}."
          </p>
        }
      }
    </div>
  </div>
}
