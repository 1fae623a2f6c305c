// The title, the running tally, and the buttons that aren't moves.
import icons { Icon }
import ../record_book { PastSummer }
import ../rules/summer { Summer, Tally }
import ./help { Help }
import ./records { Records }

pub view Masthead(summer: Summer, past_summers: List<PastSummer>, on.new_summer) {
  var shows_help = false
  var shows_records = false

  <header>
    <h1><Icon name={icons.umbrella}/>"The Umbrella Deck"</h1>
    <Score tally={summer.tally()}/>
    <div class="tools">
      <button class="ghost" aria-label="How to play" on.click={@shows_help = true}>
        <Icon name={icons.circle_question_mark}/><span>"How to play"</span>
      </button>
      <button class="ghost" aria-label="Record book" on.click={@shows_records = true}>
        <Icon name={icons.book_open}/><span>"Record book"</span>
      </button>
      <button class="ghost" aria-label="New summer" on.click={await on.new_summer()}>
        <Icon name={icons.rotate_ccw}/><span>"New summer"</span>
      </button>
    </div>
  </header>
  if @shows_help { <Help on.close={@shows_help = false}/> }
  if @shows_records {
    <Records summers={past_summers} on.close={@shows_records = false}/>
  }
}

view Score(tally: Tally) {
  <ul class="score" aria-label="Tally">
    <li><b>"{tally.hearts}"</b> " of {tally.possible_hearts} hearts"</li>
    <li>{tally.happy_events.with_noun("happy event", "happy events")}</li>
    <li>{tally.failed_crops.with_noun("failed crop", "failed crops")}</li>
  </ul>
}
