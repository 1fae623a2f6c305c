// The five-day forecast. While a rain card is face up, there's one for each choice.
import icons { Icon }
import ../rules/almanac { Almanac }
import ../rules/forecast { Outlook, forecast }
import ../rules/summer { Summer }
import ../words { occasion_name, short_date, storm_units }
import ./marks { Hearts, OccasionIcon }

pub view Outlooks(summer: Summer) {
  live if_accepted = forecast(summer.after(:accept))
  live if_refused: List<Outlook> = if summer.stage is :turned(:rain(_)) {
    forecast(summer.after(:umbrella))
  } else {
    []
  }

  is_comparing = not @if_refused.is_empty()

  <section class="panel forecast" class.comparing={is_comparing}>
    <header>
      <h2>"Forecast"</h2>
      <p>
        if is_comparing {
          "The chance of rain " <b class="accepted">"if you let this fall"</b> " or "
          <b class="refused">"if you refuse it"</b> ", and refuse no more."
        } else {
          "The chance of rain, if you refuse no more of it."
        }
      </p>
    </header>
    <ol>
      for i, outlook in @if_accepted {
        <li>
          <Heading almanac={summer.almanac} day={outlook.day}/>
          <div class="chance accepted">
            <Chance
              outlook={outlook}
              condition={if is_comparing { "If you let it rain" } else { "Rain" }}
            >
              <OutlookIcon outlook={outlook}/>
            </Chance>
          </div>
          if @if_refused.get(i) is some(other) {
            <div class="chance refused">
              <Chance outlook={other} condition="If you refuse it">
                <Icon name={icons.umbrella}/>
              </Chance>
            </div>
          }
        </li>
      }
    </ol>
  </section>
}

view Heading(almanac: Almanac, day: Int) {
  <div class="heading">
    <h3>{short_date(day)}</h3>
    if almanac.occasion_on(day) is some(occasion) {
      <Hearts count={occasion.hearts}/>
      <p><OccasionIcon occasion={occasion}/>{occasion_name(occasion)}</p>
    }
  </div>
}

view OutlookIcon(outlook: Outlook) {
  match (outlook.percent_of_at_least(1), outlook.percent_of_at_least(storm_units)) {
    (0, _) => <Icon name={icons.sun}/>
    (_, 25..=100) => <Icon name={icons.cloud_lightning}/>
    (1..=59, _) => <Icon name={icons.cloud_sun_rain}/>
    else => <Icon name={icons.cloud_rain}/>
  }
}

view Chance(outlook: Outlook, condition: Str, children: view()) {
  (rain, storm) = (outlook.percent_of_at_least(1), outlook.percent_of_at_least(storm_units))

  <span class="sr-only">"{condition}: "</span>
  <b class="percent">children() "{rain}%"</b>
  <span class="amount">{amount(outlook)}</span>
  <span class="bar" aria-hidden="true">
    <span class="rain" style.width="{rain}%"></span>
    <span class="storm" style.width="{storm}%"></span>
  </span>
  if storm > 0 { <span class="storm-risk">"{storm}% storm"</span> }
}

fn amount(outlook: Outlook) -> Text {
  (least, most) = outlook.range() else return "dry"
  if least == most { "+{least}" } else { "+{least} to {most}" }
}
