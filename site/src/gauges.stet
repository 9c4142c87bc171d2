// The small displays that show where a comparison stands.
import icons { Icon }
import ./comparison { Advice, Comparison }
import ./lift { Lift }
import ./scale { lift_scale }
import ./wording { advice_label, days_text, range_text, rate_text, signed }

pub view AdviceBadge(advice: Advice) {
  <strong class="advice" data-advice={advice.name}>
    match advice {
      :keep => <Icon name={icons.check}/>
      :retire => <Icon name={icons.archive}/>
      :carry_on => <Icon name={icons.hourglass}/>
    }
    {advice_label(advice)}
  </strong>
}

// The lift stays gray until the sample is complete, however good it looks.
pub view LiftGauge(comparison: Comparison, rival: Str) {
  if comparison.lift() is some(lift) {
    <div class="lift" data-finding={comparison.finding().name}>
      <div class="figures">
        <p class="lead">
          <strong class="estimate">{signed(lift.estimate)}</strong>
          <span class="note">"lift in click rate"</span>
        </p>
        <div class="note">
          <p class="range">"95% range: {range_text(lift)}"</p>
          <p class="rates">
            "{rate_text(comparison.challenger())} clicked, against {rate_text(comparison.favorite())} for {rival}"
          </p>
        </div>
      </div>
      <RangeBar lift={lift} rival={rival}/>
      if comparison.totals_mislead() {
        <p class="note uneven">
          "The views were split unevenly, so the overall rates mislead. The lift compares the two within each day."
        </p>
      }
    </div>
  }
}

view RangeBar(lift: Lift, rival: Str) {
  live scale = lift_scale(lift)

  <div class="range-bar" aria-hidden="true">
    <svg width="100%" height="22">
      <line class="axis" x1="0" x2="100%" y1="11" y2="11"/>
      <line
        class="interval"
        x1="{@scale.percent(lift.low)}%"
        x2="{@scale.percent(lift.high)}%"
        y1="11"
        y2="11"
      />
      <line class="zero" x1="{@scale.percent(0.0)}%" x2="{@scale.percent(0.0)}%" y1="0" y2="22"/>
      <circle cx="{@scale.percent(lift.estimate)}%" cy="11" r="5.5"/>
    </svg>
    <div class="ticks">
      <span>{signed(@scale.low)}</span>
      <span class="same" style.left="{@scale.percent(0.0)}%">"same as {rival}"</span>
      <span>{signed(@scale.high)}</span>
    </div>
  </div>
}

pub const how_views_count = "Each shared day adds only the smaller of the two headlines' views."

pub view SampleGauge(comparison: Comparison, days_left: Int? = none, days_left_out: Int = 0) {
  live plan = comparison.plan
  live views = comparison.views_so_far()
  live days = comparison.days.size
  live percent_done = min(100, min(@views * 100 / @plan.views, @days * 100 / @plan.days))

  <div class="sample">
    <p class="progress-text">
      <strong>
        if comparison.is_complete() {
          "Sample complete"
        } else {
          "Sample {@percent_done}% complete"
        }
      </strong>
      if days_left is some(left) and left > 0 {
        <span class="days-left">"about {days_text(left)} to go"</span>
      }
    </p>
    <progress aria-label="Planned sample" max="100" value={@percent_done}></progress>
    <p class="note progress-text">
      <span class="amounts" data-tip={how_views_count}>
        "{@views.with_commas()} of {@plan.views.with_commas()} views each"
        " · {@days} of {@plan.days.with_noun("shared day", "shared days")}"
      </span>
      if days_left_out > 0 {
        <span class="left-out" data-tip="Only one of the two headlines ran">
          "{days_text(days_left_out)} left out"
        </span>
      }
    </p>
  </div>
}
