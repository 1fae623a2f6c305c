// The title, the running tally, and the buttons that aren't moves.
import icons { Icon }
import widgets/dialog
import ../record_book { PastSummer }
import ../rules/summer { Summer, Tally }
import ./help { Help }
import ./records { Records }

pub view Masthead(summer: Summer, past_summers: List<PastSummer>, on.new_summer) {
  var shows_help = false
  var shows_records = false

  fn start_over() {
    is_under_way = summer.card_showing() is not none and summer.stage is not :over(_)
    if is_under_way
        and not await dialog.confirm(
          "Give up on this summer?",
          accept: "Give up",
          decline: "Keep playing",
        ) {
      return
    }

    await on.new_summer()
  }

  <header>
    <h1><Icon name={icons.umbrella}/>"The Umbrella Deck"</h1>
    <Score tally={summer.tally()}/>
    <div class="tools">
      <button class="ghost" aria-label="How to play" on.click={@shows_help = true}>
        <Icon name={icons.circle_question_mark}/><span>"How to play"</span>
      </button>
      <button class="ghost" aria-label="Record book" on.click={@shows_records = true}>
        <Icon name={icons.book_open}/><span>"Record book"</span>
      </button>
      <button class="ghost" aria-label="New summer" on.click={await start_over()}>
        <Icon name={icons.rotate_ccw}/><span>"New summer"</span>
      </button>
    </div>
  </header>
  if @shows_help { <Help on.close={@shows_help = false}/> }
  if @shows_records {
    <Records summers={past_summers} on.close={@shows_records = false}/>
  }
  <dialog.ConfirmDialog/>
}

view Score(tally: Tally) {
  <ul class="score" aria-label="Tally">
    <li><b>"{tally.hearts}"</b> " of {tally.possible_hearts} hearts"</li>
    <li>{tally.happy_events.with_noun("happy event", "happy events")}</li>
    <li>{tally.failed_crops.with_noun("failed crop", "failed crops")}</li>
  </ul>
}
