import widgets/dialog
import widgets/shortcuts
import ./play/filing
import ./play/links
import ./play/playing
import ./play/starting_over { retry_calendar, start_new_summer }
import ./scene/scene { Scene }
import ./views/calendar { Calendar }
import ./views/card_table { CardTable }
import ./views/ending { Ending }
import ./views/gauges { Gauges }
import ./views/help { commands }
import ./views/ledger { Ledger }
import ./views/link_dialog { LinkDialog }
import ./views/masthead { Masthead }
import ./views/outlooks { Outlooks }
import ./views/packets { Packets }
import ./views/rain_chart { RainChart }

view Page() {
  var keys = shortcuts.Listener()

  <div
    class="page light"
    on.keydown={if @keys.press(event, commands) is some(move) { playing.make(move) }}
  >
    <Masthead
      summer={playing.summer}
      past_summers={filing.past_summers}
      on.new_summer={await start_new_summer()}
    />
    <main>
      <div class="scene-area"><Scene summer={playing.summer}/></div>
      <div class="table-area">
        if playing.summer.stage is :over(last_rain)
            and playing.contest is some(contest)
            and links.link is some(link) {
          <Ending
            contest={contest}
            last_rain={last_rain}
            name={links.name}
            link={link}
            on.rename={links.rename(value)}
            on.new_summer={await start_new_summer()}
            on.retry={await retry_calendar()}
          />
        } else {
          <CardTable summer={playing.summer} rival={playing.rival} on.move={playing.make(value)}/>
        }
      </div>
      <div class="gauge-area"><Gauges summer={playing.summer}/></div>
      <div class="forecast-area">
        if playing.summer.stage is :over(last_rain) {
          <RainChart summer={playing.summer} last_rain={last_rain}/>
        } else {
          <Outlooks summer={playing.summer}/>
        }
      </div>
      <div class="ledger-area"><Ledger summer={playing.summer}/></div>
      <div class="calendar-area"><Calendar summer={playing.summer}/></div>
      <div class="packet-area"><Packets almanac={playing.summer.almanac}/></div>
    </main>
    <LinkDialog answer={links.answer} on.take_on={links.take_on()} on.close={links.close_answer()}/>
    <dialog.ConfirmDialog/>
  </div>
}
