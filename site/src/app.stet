import widgets/dialog
import widgets/shortcuts
import ./play
import ./scene/scene { Scene }
import ./views/calendar { Calendar }
import ./views/card_table { CardTable }
import ./views/ending { Ending }
import ./views/gauges { Gauges }
import ./views/help { commands }
import ./views/ledger { Ledger }
import ./views/link_dialog { LinkDialog }
import ./views/masthead { Masthead }
import ./views/outlooks { Outlooks }
import ./views/packets { Packets }
import ./views/rain_chart { RainChart }

view Page() {
  var keys = shortcuts.Listener()

  <div
    class="page light"
    on.keydown={if @keys.press(event, commands) is some(move) { play.make(move) }}
  >
    <Masthead
      summer={play.summer}
      past_summers={play.past_summers}
      on.new_summer={await play.start_new_summer()}
    />
    <main>
      <div class="scene-area"><Scene summer={play.summer}/></div>
      <div class="table-area">
        if play.summer.stage is :over(last_rain)
            and play.contest is some(contest)
            and play.link is some(link) {
          <Ending
            contest={contest}
            last_rain={last_rain}
            name={play.name}
            link={link}
            on.rename={play.rename(value)}
            on.new_summer={await play.start_new_summer()}
            on.retry={await play.retry_calendar()}
          />
        } else {
          <CardTable summer={play.summer} rival={play.rival} on.move={play.make(value)}/>
        }
      </div>
      <div class="gauge-area"><Gauges summer={play.summer}/></div>
      <div class="forecast-area">
        if play.summer.stage is :over(last_rain) {
          <RainChart summer={play.summer} last_rain={last_rain}/>
        } else {
          <Outlooks summer={play.summer}/>
        }
      </div>
      <div class="ledger-area"><Ledger summer={play.summer}/></div>
      <div class="calendar-area"><Calendar summer={play.summer}/></div>
      <div class="packet-area"><Packets almanac={play.summer.almanac}/></div>
    </main>
    <LinkDialog answer={play.answer} on.take_on={play.take_on()} on.close={play.close_answer()}/>
    <dialog.ConfirmDialog/>
  </div>
}
