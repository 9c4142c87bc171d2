// The two charts of a trial. The table below them has the same figures, for those with no mouse.
import locale
import time { Date }
import ./comparison { Comparison }
import ./ledger { LedgerDay }
import ./scale { Scale, column_middle, history_scale, rate_scale }
import ./wording { lift_text, percent, signed }

// The lift and its range as they stood after each day of the sample.
pub view HistoryChart(comparison: Comparison, rival: Str) {
  live history = comparison.history()
  live scale = history_scale(@history)
  live dates = comparison.days.map(day => day.date)

  fn points(values: [F64]) -> List<Text> {
    List.filled_by(
      values.size,
      index => "{column_middle(index, values.size)},{@scale.percent_down(values[index])}",
    )
  }

  live band = points(@history.map(it => it.high)) + points(@history.map(it => it.low)).reversed()
  live levels = [
    (@scale.high, signed(@scale.high)),
    (0.0, "same as {rival}"),
    (@scale.low, signed(@scale.low)),
  ]

  <Frame label="The lift after each shared day" scale={@scale} levels={@levels} dates={@dates}>
    <svg viewBox="0 0 100 100" preserveAspectRatio="none">
      <polygon class="band" points={@band.join(" ")}/>
      <polyline class="trend" points={points(@history.map(it => it.estimate)).join(" ")}/>
    </svg>
    <line
      class="same"
      x1="0"
      x2="100%"
      y1="{@scale.percent_down(0.0)}%"
      y2="{@scale.percent_down(0.0)}%"
    />
    for index, lift in @history key index {
      <circle
        class="own"
        cx="{column_middle(index, @history.size)}%"
        cy="{@scale.percent_down(lift.estimate)}%"
        r="{dot_radius(@history.size)}"
      >
        <title>"{short_date(@dates[index])}: {lift_text(lift)}"</title>
      </circle>
    }
  </Frame>
}

// Each day's click rates. A day that isn't compared is shaded, and its dots are hollow.
pub view RatesChart(days: List<LedgerDay>) {
  live scale = rate_scale(days.flat_map(day => [day.own, day.rival].filter_map(it => it?.rate())))
  live levels = [@scale.high, @scale.high / 2.0, 0.0].map(rate => (rate, percent(rate)))
  live width = 100.0 / F64(days.size)

  <Frame
    label="Each day's click rates"
    scale={@scale}
    levels={@levels}
    dates={days.map(day => day.date)}
  >
    for index, day in days {
      x = column_middle(index, days.size)
      <g class.left-out={day.use != :compared}>
        if day.use == :compared and day.own is some(own) and day.rival is some(rival) {
          <line
            class="gap"
            x1="{x}%"
            x2="{x}%"
            y1="{@scale.percent_down(own.rate())}%"
            y2="{@scale.percent_down(rival.rate())}%"
          />
        } else {
          <rect x="{F64(index) * @width}%" width="{@width}%" height="100%"/>
        }
        for side, count in [day.rival, day.own] key side {
          rate = count?.rate() else continue
          <circle
            class={if side == 0 { "rival" } else { "own" }}
            cx="{x}%"
            cy="{@scale.percent_down(rate)}%"
            r="{dot_radius(days.size) * if side == 0 { 1.6 } else { 1.0 }}"
          >
            <title>"{short_date(day.date)}: {percent(rate)}"</title>
          </circle>
        }
      </g>
    }
  </Frame>
}

// `levels` are the values that get a line and a label, and `dates` has one for each column.
view Frame(label: Str, scale: Scale, levels: [(F64, Text)], dates: [Date], children: view()) {
  live step = max(1, dates.size.ceil_div(5))

  <svg class="chart" role="img" aria-label={label}>
    for index, (value, text) in levels key index {
      y = scale.percent_down(value)
      <line class="level" x1="0" x2="100%" y1="{y}%" y2="{y}%"/>
      <text class="level-label" x="-8" y="{y}%" dy="0.35em">{text}</text>
    }
    for index in 0..dates.size by @step {
      <text class="date" x="{column_middle(index, dates.size)}%" y="100%" dy="1.5em">
        {short_date(dates[index])}
      </text>
    }
    children()
  </svg>
}

// Dots shrink in a long trial, so that they don't bury each other.
fn dot_radius(days: Int) -> F64 { (120.0 / F64(days)).clamp(0.5, 4.0) }

fn short_date(date: Date) -> Text { locale.date(date, style: :month_and_day) }
