// A bar for each day's rain, which shows how the refusals built up to the storms.
import ../rules/almanac { last_night }
import ../rules/summer { Summer }
import ../rules/weather { is_refusal, rain_on }
import ../words { long_date, storm_units }

pub view RainChart(summer: Summer, last_rain: Int) {
  bars = summer.diary.map(day => (rain_on(day.card), is_refusal(day))) + [(last_rain, false)]
  tallest = max(bars.map(bar => bar.0).max() else 0, storm_units)

  <section class="panel rain-chart">
    <header>
      <h2>"Your summer in rain"</h2>
      <p>
        "What " <b class="fell">"fell"</b> ", and what you " <b class="refused">"refused"</b> "."
      </p>
    </header>
    <ol>
      for day, (units, is_refused) in bars key day {
        fate: Literal = if is_refused { "refused" } else { "fell" }
        <li class={fate} aria-label="{long_date(day)}: {units} {fate}">
          <div class="column">
            if units > 0 {
              <div class="bar" style.height="{units * 100 / tallest}%"><b>"{units}"</b></div>
            }
          </div>
          <span>
            if day == last_night { "☾" } else { "{day + 1}" }
          </span>
        </li>
      }
    </ol>
  </section>
}
